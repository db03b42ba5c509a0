// The tests' own geometry. It calls none of the program's, so that a slip can't be in both.
import ./body { Body }
import ./booster { Side }
import ./vector { Vector, xy }
import ./world { World }

pub fn rotated(arrow: Vector, radians: F64) -> Vector {
  heading = arrow.y.atan2(arrow.x) + radians
  xy(heading.cos(), heading.sin()) * size_of(arrow)
}

pub fn size_of(arrow: Vector) -> F64 { arrow.x.hypot(arrow.y) }

// Where this point of the body's own is in the world.
pub fn place_of(body: Body, point: Vector) -> Vector {
  body.pose.position + rotated(point, body.pose.angle)
}

// The velocity of the part of the body that's at this place in the world.
pub fn velocity_at(body: Body, place: Vector) -> Vector {
  body.velocity + rotated(place - body.pose.position, 90.0.to_radians()) * body.spin
}

// The greatest of the nose's and the tail's sideways speeds, and the fuel's speed across its tank.
pub fn sway_of(world: World) -> F64 {
  (hull, fuel) = (world.booster, world.tank.fuel)
  nose = velocity_at(hull, place_of(hull, xy(0.0, 3.7))).x
  tail = velocity_at(hull, place_of(hull, xy(0.0, -3.1))).x
  slosh = rotated(fuel.velocity - velocity_at(hull, fuel.position), -hull.pose.angle).x
  max(nose.abs(), max(tail.abs(), slosh.abs()))
}

// How far a foot is inside the strip that counts as on deck. It's negative for one that's outside.
pub fn footing(world: World, side: Side) -> F64 {
  foot = place_of(world.booster, xy(if side == :left { -1.7 } else { 1.7 }, -3.1))
  spot = rotated(foot - world.barge.pose.position, -world.barge.pose.angle)
  min(6.0 - spot.x.abs(), min(0.02 - spot.y, spot.y + 0.5))
}
