const calm = Signs { sway: 0.35, is_at_hover_point: true, is_lined_up: true }
const one_foot = Signs { sway: 0.0, is_left_foot_down: true, is_lined_up: true }
const standing = Signs { ..one_foot, is_right_foot_down: true }

fn Plan.after(self, count: Int, signs: Signs) -> Plan {
  var plan = self
  for _ in 0..count { plan = plan.next(signs) }
  plan
}

fn landing() -> Plan { Plan().after(240, calm) }
fn landed() -> Plan { landing().after(19, standing) }

test "a landing begins on the 240th calm step" {
  expect Plan().after(239, calm).phase == :hovering
  expect landing().phase == :landing
}

test "one step of sway starts the count again" {
  shaken = Plan().after(239, calm).next(Signs { ..calm, sway: each(0.36, F64.nan()) })
  expect shaken.calm_steps == 0
  expect shaken.after(239, calm).phase == :hovering
}

test "a booster that's calm somewhere else waits until it's back" {
  away = Plan().after(1000, Signs { ..calm, is_at_hover_point: false })
  expect (away.phase, away.calm_steps) == (:hovering, 240)
  expect away.next(calm).phase == :landing
}

test "a landing is waved off by a large sway, unless a foot is down" {
  expect landing().next(Signs { ..calm, sway: 1.5 }).phase == :landing
  expect landing().next(Signs { ..calm, sway: 1.6 }) == Plan()
  expect landing().next(Signs { ..one_foot, sway: 1.6 }).phase == :landing
  expect landing().next(Signs { ..one_foot, is_lined_up: false }) == Plan()
}

test "neither one foot nor a bounce is a landing" {
  expect landing().after(1000, one_foot).phase == :landing
  expect landing().after(18, standing).next(one_foot).after(18, standing).phase == :landing
  expect landed().phase == :landed
}

test "a landed booster stays until it's launched or a foot lifts" {
  expect landed().after(1000, standing).phase == :landed
  expect landed().next(Signs { ..standing, is_launch_asked: true }) == Plan()
  expect landed().next(one_foot) == Plan()
}
