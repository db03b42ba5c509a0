// Works out what the player means by a press, a move and a release.
import ./booster { Side }
import ./camera { Camera }
import ./mischief { Mischief, poke_speed }
import ./vector { Vector, xy }
import ./world { World }

// A press that moves further than this many meters is a drag, and not a tap.
const tap_slack = 0.3

// A drag that's over within this many seconds is a flick.
const flick_seconds = 0.25

// Where the pointer was on the screen, what the screen showed, and when.
pub data Touch { pixel: Vector, camera: Camera, seconds: F64 }

pub fn Touch.place(self) -> Vector { @camera.to_world(@pixel) }

// How far the pointer itself has moved, in meters. Both ends are seen through one camera, since the
// view may have moved between them.
fn Touch.stroke_from(self, earlier: Touch) -> Vector { @place() - @camera.to_world(earlier.pixel) }

pub type Part = hull(point: Vector) | leg(Side)

pub type Gesture =
  | pressing(point: Vector, first: Touch, side: Side)
  | dragging(point: Vector, first: Touch)
  | swiping(last: Touch)
  | spent

// The targets are a good deal larger than what's drawn, since they move and fingers are blunt.
pub fn part_at(world: World, at: Vector) -> Part? {
  if world.weight is some(weight) and (at - weight.bob.position).length() < 0.8 {
    return :leg(weight.side)
  }

  spot = world.booster.pose.to_local(at)
  for side in Side.all {
    is_near_foot = (spot - booster.foot(side) - xy(0.0, 0.45)).length() < 1.05
    is_on_fin = booster.hull_radius < side.sign * spot.x < 2.2 and -2.6 < spot.y < -0.5
    if is_near_foot or is_on_fin { return :leg(side) }
  }

  if spot.x.abs() > 1.3 or not (-2.6 < spot.y < booster.nose.y + 0.5) { return none }
  :hull(xy(0.0, spot.y.clamp(-2.0, booster.nose.y)))
}

pub fn begin(world: World, touch: Touch) -> (Gesture, Mischief?) {
  match part_at(world, touch.place()) {
    some(:hull(point)) => {
      side = if world.booster.pose.to_local(touch.place()).x <= 0.0 { Side.left } else { :right }
      (:pressing(point, touch, side), none)
    }
    some(:leg(side)) => (:spent, :hang(if world.weighted_leg() == side { none } else { side }))
    none => (:swiping(touch), none)
  }
}

pub fn Gesture.moved(self, world: World, touch: Touch) -> (Gesture, Mischief?) {
  match self {
    :pressing(_, first, _) if touch.stroke_from(first).length() <= tap_slack => (self, none)
    :pressing(point, first, _) | :dragging(point, first) =>
      (:dragging(point, first), :pull(point, touch.place()))
    :swiping(last) => match first_hull_point(world, last, touch) {
      some(point) => (:spent, flick(point, last, touch))
      none => (:swiping(touch), none)
    }
    :spent => (self, none)
  }
}

pub fn Gesture.released(self, world: World, touch: Touch) -> List<Mischief> {
  match self {
    :pressing(point, _, side) => [tap(world, point, side)]
    :dragging(point, first) if touch.seconds - first.seconds < flick_seconds => [
      :let_go,
      flick(point, first, touch),
    ]
    else => @interrupted()
  }
}

// A gesture that's cut short does nothing more, except to let go of what it holds.
pub fn Gesture.interrupted(self) -> List<Mischief> {
  if self is :dragging(_, _) { [:let_go] } else { [] }
}

// A tap pushes the booster away from the side that it lands on.
fn tap(world: World, point: Vector, side: Side) -> Mischief {
  :poke(point, xy(-side.sign * poke_speed(point), 0.0).turned(world.booster.pose.angle))
}

// A faster flick is a harder poke, within limits that keep every flick worth watching.
fn flick(point: Vector, from: Touch, to: Touch) -> Mischief {
  stroke = to.stroke_from(from)
  speed = 0.5 * stroke.length() / max(to.seconds - from.seconds, 0.001)
  :poke(point, stroke.direction() * speed.clamp(0.4 * poke_speed(point), 1.5 * poke_speed(point)))
}

// A fast pointer can cross the whole booster between two events, so this looks along its path.
fn first_hull_point(world: World, from: Touch, to: Touch) -> Vector? {
  for index in reverse 0..24 {
    place = to.place() - to.stroke_from(from) * (F64(index) / 24.0)
    if part_at(world, place) is some(:hull(point)) { return point }
  }

  none
}
