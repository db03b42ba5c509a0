// The barge, which rides the waves at its anchor. Its origin is the middle of its deck.
import ./body { Body, Particle, Pose, step_seconds }
import ./sea { Sea }
import ./vector { Vector, xy }

pub const half_width = 6.0
pub const freeboard = 1.0

// A foot is on the deck from this far above it to this far into it, since the deck gives a little.
const touch_gap = 0.02
const deepest_dent = 0.5

// Each end of the hull slopes down and out, so a booster that's driven against it slides up.
const ramp_normal = xy(0.8, 0.6)

const friction = 1.0

// How hard the barge is, for a thing of some size.
pub data Cushion { stiffness: F64, damping: F64 }

pub fn afloat_on(sea: Sea) -> Pose {
  (left, right) = (sea.height_at(-4.0), sea.height_at(4.0))
  Pose { position: xy(0.0, freeboard + (left + right) / 2.0), angle: (right - left).atan2(8.0) }
}

// The barge after the sea has taken a step.
pub fn following(barge: Body, sea: Sea) -> Body {
  pose = afloat_on(sea)
  Body {
    pose,
    velocity: (pose.position - barge.pose.position) / step_seconds,
    spin: (pose.angle - barge.pose.angle) / step_seconds,
  }
}

pub fn is_on_deck(barge: Pose, point: Vector) -> Bool {
  spot = barge.to_local(point)
  spot.x.abs() <= half_width and -deepest_dent <= spot.y <= touch_gap
}

// The force with which the barge holds off something that has run into it. The barge is taken to
// be solid all the way down, so that nothing gets trapped under it.
pub fn support(barge: Body, thing: Particle, cushion: Cushion) -> Vector {
  spot = barge.pose.to_local(thing.position)
  outward = xy(ramp_normal.x * spot.x.sign(), ramp_normal.y)
  below_deck = -spot.y
  inside_hull = xy(half_width - spot.x.abs(), below_deck).dot(ramp_normal)
  if below_deck <= 0.0 or inside_hull <= 0.0 { return Vector {} }

  slip = (thing.velocity - barge.particle_at(thing.position).velocity).turned(-barge.pose.angle)
  force = if below_deck <= inside_hull {
    lift = cushion.push(below_deck, slip.y)
    xy((-slip.x * cushion.damping).clamp(-friction * lift, friction * lift), lift)
  } else {
    outward * cushion.push(inside_hull, slip.dot(outward))
  }

  force.turned(barge.pose.angle)
}

fn Cushion.push(self, depth: F64, leaving_speed: F64) -> F64 {
  max(0.0, @stiffness * min(depth, deepest_dent) - @damping * leaving_speed)
}
