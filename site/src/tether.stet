// The elastic by which the player drags the booster.
import ./body { Body, Load }
import ./vector { Vector }

const stiffness = 2.5
const strongest_pull = 7.0

// `point` is in the booster's coordinates, and `hand` is in the world's.
pub data Tether { point: Vector, hand: Vector }

// The pull is weaker toward the ends of the booster, where it has more leverage, so that the
// engine always has a chance.
pub fn Tether.load_on(self, rocket: Body) -> Load {
  held = rocket.pose.to_world(@point)
  limit = strongest_pull / (1.0 + 0.6 * @point.length())
  rocket.load_from(((@hand - held) * stiffness).limited_to(limit), held)
}
