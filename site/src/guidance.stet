// How the autopilot steers. It treats the booster as a rigid stick and knows nothing of the fuel,
// so each correction stirs up a slosh that it then has to correct.
//
// Nothing here has to be trusted. It only proposes a burn, and the engine keeps its own limits.
import ./barge
import ./body { Body, gravity, step_seconds, wrapped }
import ./booster { full_mass, full_thrust, inertia }
import ./engine { Engine, Order }
import ./readings { Readings }
import ./vector { Vector, xy }
import ./weight { cord_length }

pub const hover_altitude = 3.2

const touchdown_speed = 0.45
const settling_throttle = 36.0
const turning_throttle = 50.0
const engine_arm = -booster.engine_pivot.y

// A swivel kicks the tail the wrong way before the lean takes effect. This point hardly feels the
// kick, so it's the one that's steered.
const steered_point = xy(0.0, 1.0)

// The steady load that the booster seems to be carrying, such as a weight on one leg. It's learned
// from the gap between how the booster moves and how the engine alone would have moved it.
pub data Trim { torque: F64 = 0.0, weight: F64 = 0.0 }

// How fast each is learned, in shares of the gap a second.
const torque_pace = 0.7
const weight_pace = 1.0

// A weight meets the deck while the feet are still about this high.
const weight_altitude = cord_length + 0.4

pub fn Trim.learning(self, before: Body, after: Body, engine: Engine) -> Trim {
  thrust = full_thrust * engine.throttle / 100.0
  swivel = engine.swivel.to_radians()
  spin_up = (after.spin - before.spin) / step_seconds
  climb = (after.velocity.y - before.velocity.y) / step_seconds
  torque = inertia * spin_up + engine_arm * thrust * swivel.sin()
  weight = thrust * (before.pose.angle + swivel).cos() - full_mass * (gravity + climb)

  // A knock is far larger than any steady load, and shouldn't be learned as one.
  Trim {
    torque: @torque + (torque.clamp(-8.0, 8.0) - @torque) * torque_pace * step_seconds,
    weight: @weight + (weight.clamp(-8.0, 8.0) - @weight) * weight_pace * step_seconds,
  }
}

pub fn hover(readings: Readings, trim: Trim) -> Order {
  claim result is :burn(_, _)

  climb = (hover_altitude - readings.altitude()).clamp(-3.0, 3.0)
  fly(readings, trim, climb)
}

pub fn descend(readings: Readings, trim: Trim) -> Order {
  claim result is :burn(_, _)

  // Once a foot is down, the booster's own weight brings down the other.
  if readings.is_touching() { return :burn(0.0, settling_throttle) }

  // The deck takes a weight's load faster than the trim can learn of it, so the autopilot stops
  // leaning against that load just beforehand.
  hanging = ((readings.altitude() - weight_altitude) / 0.4).clamp(0.0, 1.0)
  eased = Trim { ..trim, torque: trim.torque * hanging }
  fly(readings, eased, -touchdown_speed - 0.25 * max(0.0, readings.altitude()))
}

// Heads for the middle of the pad, while climbing at this speed from the deck.
fn fly(readings: Readings, trim: Trim, climb: F64) -> Order {
  rocket = readings.booster
  lift = gravity + (3.0 * (readings.deck.velocity.y + climb - rocket.velocity.y)).clamp(-3.0, 7.0)
  throttle = throttle_for(full_mass * lift + trim.weight, rocket.pose.angle)

  // Under a lopsided load the nozzle has to stay swiveled, so the hull leans to keep it upright.
  standing_swivel = trim.torque / (engine_arm * (full_mass * gravity + trim.weight))
  angle = (-homeward_push(readings)).atan2(gravity) - standing_swivel.clamp(-0.2, 0.2)
  :burn(swivel_toward(angle, rocket, trim, full_thrust * throttle / 100.0), throttle)
}

fn throttle_for(upward_force: F64, angle: F64) -> F64 {
  // Upside down, thrust is good only for turning over.
  if angle.cos() < -0.3 { return turning_throttle }
  needed = upward_force / max(angle.cos(), 0.5)
  (100.0 * needed / full_thrust).clamp(engine.min_throttle, engine.max_throttle)
}

fn homeward_push(readings: Readings) -> F64 {
  part = readings.booster.part(steered_point)

  // From down beside the barge, the way home is up first.
  is_beside_barge = readings.altitude() < 0.3 and part.position.x.abs() > barge.half_width
  offset = if is_beside_barge { 0.0 } else { part.position.x }
  speed = (-0.6 * offset).clamp(-5.0, 5.0)
  (1.15 * (speed - part.velocity.x)).clamp(-4.5, 4.5)
}

fn swivel_toward(angle: F64, rocket: Body, trim: Trim, thrust: F64) -> F64 {
  spin = (2.67 * wrapped(angle - rocket.pose.angle)).clamp(-1.3, 1.3)
  spin_up = 6.0 * (spin - rocket.spin)
  ((trim.torque - inertia * spin_up) / (engine_arm * thrust)).clamp(-1.0, 1.0).asin().to_degrees()
}
