// The elastic by which the player drags the booster.
import ./body { Body, Load }
import ./vector { Vector }
import ./world { reach }

const stiffness = 2.5
const strongest_pull = 7.0

// `point` is in the booster's coordinates, and `hand` is in the world's.
pub data Tether { point: Vector, hand: Vector }

// The pull is weaker toward the ends of the booster, where it has more leverage, so that the
// engine always has a chance.
pub fn Tether.load_on(self, rocket: Body) -> Load {
  held = rocket.pose.to_world(@point)
  limit = strongest_pull / (1.0 + 0.6 * @point.length())

  // It always pulls toward the hand, but it's stretched only as far as the player can reach.
  way = (@hand - held).direction()
  stretch = (@hand.limited_to(reach) - held).dot(way)
  rocket.load_from(way * (stiffness * stretch).clamp(0.0, limit), held)
}
