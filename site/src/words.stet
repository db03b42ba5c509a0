// How the page puts the flight into words.
import ./engine { Engine }
import ./plan { Plan, calm_steps_needed }
import ./score { Verdict }

// What the autopilot is doing, and what it's waiting for.
pub data Status { headline: Str, detail: Str }

pub fn status_of(plan: Plan) -> Status {
  (headline, detail) = match plan.phase {
    :landed => ("Landed", "Both feet are on deck, so the engine is off.")
    :landing => ("Coming down", "It shuts down once both feet are on deck.")
    :hovering if plan.calm_steps == calm_steps_needed =>
      ("Steady, but off its mark", "It lands once it’s hovering over the pad.")
    :hovering if plan.calm_steps >= noticeable_calm =>
      ("Holding steady", "It lands if the calm lasts.")
    :hovering => ("Fighting for balance", "It won’t land until the sway stays small.")
  }

  Status { headline, detail }
}

// The sway dips at the end of every swing, and the headline shouldn't flicker with it.
const noticeable_calm = 40

pub fn swivel_of(engine: Engine) -> Text {
  degrees = engine.swivel.abs().to_fixed(0)
  if degrees == "0" {
    "0°"
  } else {
    "{degrees}° {if engine.swivel < 0.0 { "left" } else { "right" }}"
  }
}

pub fn thrust_of(engine: Engine) -> Text {
  if engine.is_lit { "{engine.throttle.to_fixed(0)}%" } else { "Off" }
}

pub fn time_of(steps: Size) -> Text { in_seconds(score.tenths_in(steps)) }

pub fn verdict_of(verdict: Verdict) -> Text {
  match verdict {
    :booster_wins(tenths) => "Booster wins by {in_seconds(tenths)}"
    :ghost_wins(tenths) => "Ghost wins by {in_seconds(tenths)}"
    :dead_heat => "Dead heat"
  }
}

fn in_seconds(tenths: Int) -> Text { "{tenths / 10}.{tenths % 10} s" }
