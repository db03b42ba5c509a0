// When to hover, when to land and when to shut down. How to fly is left to guidance.stet.
// The claims here are about one step, and moves.stet has the landing rule for a whole flight.

// The sway is small while it's at most this many meters a second.
pub const small_sway = 0.35

// It has to stay small for this many steps in a row before a landing begins.
pub const calm_steps_needed = 240

// A landing is called off if the sway passes this before a foot is down.
pub const wave_off_sway = 1.5

// Both feet have to stay down for this many steps, so that a bounce isn't taken for a landing.
const planted_steps_needed = 18

pub type Phase = hovering | landing | landed

// What the plan goes by at one step.
pub data Signs {
  sway: F64,
  is_left_foot_down: Bool = false,
  is_right_foot_down: Bool = false,
  is_at_hover_point: Bool = false,
  is_lined_up: Bool = false,  // It's over the pad, and upright enough to stand.
  is_launch_asked: Bool = false,
}

pub type Plan {
  pub readonly phase: Phase = :hovering,
  pub readonly calm_steps: Int = 0,
  pub readonly planted_steps: Int = 0,
}
  claim 0 <= @calm_steps <= calm_steps_needed
  claim 0 <= @planted_steps <= planted_steps_needed
  claim if @phase != :hovering { @calm_steps == calm_steps_needed }
  claim if @phase == :hovering { @planted_steps == 0 }

pub fn Plan.new() -> Plan { Plan {} }

// Returns the plan one step later.
pub fn Plan.next(self, signs: Signs) -> Plan {
  // A hover counts each step of small sway, and any other step starts the count again.
  claim if @phase == :hovering {
    result.calm_steps
      == if signs.sway <= small_sway { min(@calm_steps + 1, calm_steps_needed) } else { 0 }
  }

  claim if @phase != :hovering and result.phase == :hovering { result.calm_steps == 0 }

  // A landing begins exactly when the count is full and the booster is at its hover point.
  claim if @phase != :landing {
    (result.phase == :landing)
      == (@phase == :hovering
        and result.calm_steps == calm_steps_needed
        and signs.is_at_hover_point)
  }

  // It's called off exactly when the booster isn't lined up, or sways widely with no foot down.
  claim if @phase == :landing {
    (result.phase != :hovering)
      == (signs.is_lined_up
        and (signs.sway <= wave_off_sway or signs.is_left_foot_down or signs.is_right_foot_down))
  }

  // Only a landing ends on the deck, and the booster never counts as landed with a foot off it.
  claim if result.phase == :landed {
    @phase != :hovering and signs.is_left_foot_down and signs.is_right_foot_down
  }

  match @phase {
    :hovering => @next_in_hover(signs)
    :landing => @next_in_landing(signs)
    :landed => if signs.is_standing() and not signs.is_launch_asked { self } else { Plan() }
  }
}

fn Plan.next_in_hover(self, signs: Signs) -> Plan {
  calm_steps = if signs.sway <= small_sway { min(@calm_steps + 1, calm_steps_needed) } else { 0 }
  is_ready = calm_steps == calm_steps_needed and signs.is_at_hover_point
  Plan { phase: if is_ready { :landing } else { :hovering }, calm_steps }
}

fn Plan.next_in_landing(self, signs: Signs) -> Plan {
  proved require @phase == :landing

  // The booster rocks from its first foot onto its second, and that sway is no reason to leave.
  is_touching = signs.is_left_foot_down or signs.is_right_foot_down
  if not signs.is_lined_up or not (is_touching or signs.sway <= wave_off_sway) { return Plan() }

  if not signs.is_standing() { return Plan { ..self, planted_steps: 0 } }
  if @planted_steps == planted_steps_needed { return Plan { ..self, phase: :landed } }
  Plan { ..self, planted_steps: @planted_steps + 1 }
}

fn Signs.is_standing(self) -> Bool { @is_left_foot_down and @is_right_foot_down }
