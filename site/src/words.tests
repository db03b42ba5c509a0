import ./plan { Signs }

fn after_calm(steps: Int) -> Plan {
  var plan = Plan()
  for _ in 0..steps { plan = plan.next(Signs { sway: 0.0 }) }
  plan
}

expect status_of(after_calm(39)).headline == "Fighting for balance"
expect status_of(after_calm(40)).headline == "Holding steady"
expect status_of(after_calm(240)).headline == "Steady, but off its mark"

fn swiveled(degrees: F64) -> Text { swivel_of(Engine.lit(50.0).obeying(:burn(degrees, 50.0))) }

expect [swiveled(-2.2), swiveled(-0.3), swiveled(1.8)] == ["2° left", "0°", "2° right"]
expect thrust_of(Engine.lit(56.4)) == "56%"
expect thrust_of(Engine.lit(56.4).obeying(:shut_down)) == "Off"

expect [0, 5, 6, 114, 2801, 12_000].map(steps => time_of(steps))
  == ["0.0 s", "0.0 s", "0.1 s", "1.0 s", "23.3 s", "100.0 s"]
