// The booster's one engine. Its limits are part of its type, so no order can take it past them.

// The nozzle swivels this many degrees to either side.
pub const max_swivel = 20.0

// A lit engine gives between these percentages of its full thrust.
pub const min_throttle = 30.0
pub const max_throttle = 100.0

// The hardware takes time to obey. These are the most that it changes in one step.
const swivel_step = 2.5
const throttle_step = 2.5

// All that an autopilot can ask for. A positive swivel swings the nozzle to the booster's right.
pub type Order = burn(swivel: F64, throttle: F64) | shut_down

pub type Engine { pub readonly is_lit: Bool, pub readonly swivel: F64, pub readonly throttle: F64 }
  claim -max_swivel <= @swivel <= max_swivel
  claim if @is_lit { min_throttle <= @throttle <= max_throttle } else { @throttle == 0.0 }

// The gauges show the limits above. These are the figures that README.md gives for them.
pub proof fn keeps_its_limits(engine: Engine) {
  claim engine.swivel.abs() <= 20.0
  claim if engine.is_lit { 30.0 <= engine.throttle <= 100.0 }
}

pub fn Engine.lit(throttle: F64) -> Engine {
  claim result.is_lit

  Engine { is_lit: true, swivel: 0.0, throttle: within(throttle, min_throttle, max_throttle) }
}

// Returns the engine one step later.
pub fn Engine.obeying(self, order: Order) -> Engine {
  claim result.is_lit == (order is not :shut_down)

  match order {
    :burn(swivel, throttle) => Engine {
      is_lit: true,
      swivel: within(toward(@swivel, swivel, swivel_step), -max_swivel, max_swivel),
      throttle: within(toward(@throttle, throttle, throttle_step), min_throttle, max_throttle),
    }
    :shut_down => Engine {
      is_lit: false,
      swivel: within(toward(@swivel, 0.0, swivel_step), -max_swivel, max_swivel),
      throttle: 0.0,
    }
  }
}

// Whether the nozzle is against one of its stops.
pub fn Engine.is_pinned(self) -> Bool { @swivel.abs() == max_swivel }

// An order that isn't a number leaves the setting where it was.
fn toward(setting: F64, wanted: F64, step: F64) -> F64 {
  if wanted.is_nan() { setting } else { wanted.clamp(setting - step, setting + step) }
}

fn within(setting: F64, low: F64, high: F64) -> F64 {
  if setting > high { high } else if setting >= low { setting } else { low }
}
