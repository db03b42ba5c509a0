// The tests' own geometry. It calls none of the program's, so that a slip can't be in both.
import ./body { Body }
import ./vector { Vector, xy }

pub fn rotated(arrow: Vector, radians: F64) -> Vector {
  heading = arrow.y.atan2(arrow.x) + radians
  xy(heading.cos(), heading.sin()) * size_of(arrow)
}

pub fn size_of(arrow: Vector) -> F64 { arrow.x.hypot(arrow.y) }

// Where this point of the body's own is in the world.
pub fn place_of(body: Body, point: Vector) -> Vector {
  body.pose.position + rotated(point, body.pose.angle)
}

// The velocity of the part of the body that's at this place in the world.
pub fn velocity_at(body: Body, place: Vector) -> Vector {
  body.velocity + rotated(place - body.pose.position, 90.0.to_radians()) * body.spin
}
