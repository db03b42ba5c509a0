// What the help and README.md say that baffles are worth.
import random
import ./booster { Side }
import ./flight { hovering_at }
import ./race { opening_with }
import ./sea { Weather }

// The seconds from one press of a Poke button until the landing begins, by the number of baffles.
// A poke that would come after the landing has begun comes just as it begins.
fn waits(
  weather: Weather,
  toward: Side,
  weight: Side?,
  sea_seconds: F64 = 0.0,
  steps_before_poke: Int = 0,
) -> List<F64> {
  List.filled_by(4, baffles => {
    var flight = hovering_at(sea_seconds, baffles, weather)
    flight.hang_weight(weight)
    for _ in 0..steps_before_poke {
      if flight.plan.phase == :hovering { flight.step() }
    }

    wait_after_poke(flight, toward)
  })
}

fn wait_after_poke(take flight: Flight, toward: Side) -> F64 {
  var steps = 0
  mischief.nose_poke(toward).inflict_on(edit flight)
  while steps == 0 or flight.plan.phase != :landing {
    flight.step()
    steps += 1
    expect steps < 120 * 60
  }

  // That landing has to be the only one that it needs.
  while flight.plan.phase == :landing { flight.step() }
  expect flight.plan.phase == :landed
  F64(steps) / 120.0
}

expect seconds_to_settle.map(seconds => seconds.to_fixed(1)) == ["18.9", "10.7", "7.1", "6.8"]

test "with no weight, each baffle shortens the wait, from about 19 seconds to about 7" (
  weather: Weather,
  toward: Side,
) {
  seconds = waits(weather, toward, none)
  expect seconds[0] > seconds[1] > seconds[2] > seconds[3]
  expect seconds[0].is_near(19.0, 0.7) and seconds[3].is_near(7.0, 0.3)
}

fn expect_baffles_to_count(seconds: [F64]) {
  [bare, one, two, three] = seconds else panic("there should be four tanks")
  expect bare <= 30.0 and one < bare and two < bare
  expect three <= bare * 2.0 / 3.0
}

test "baffles count with the weight on, on any sea, toward either side and on either leg" (
  weather: Weather,
  toward: Side,
  leg: Side,
) {
  expect_baffles_to_count(waits(weather, toward, leg))
}

// Nobody hangs the weight and pokes in the same step, or just as the sea's clock starts.
test "baffles count wherever the swell is, and however long the weight has hung" (seed: u32) {
  set_time_limit(120s)
  var dice = random.new(seed)
  for weather in Weather.all {
    (toward, leg) = (Side.all[dice.below(2)], Side.all[dice.below(2)])
    (sea_seconds, steps_before_poke) = (63.0 * dice.float(), dice.below(600))
    expect_baffles_to_count(waits(weather, toward, leg, sea_seconds, steps_before_poke))
  }
}

// Chance seldom finds the moments at which a rough sea does the most to a wait.
test "baffles count at each second of a rough swell" {
  set_time_limit(120s)
  (toward, steps_before_poke) = each((Side.left, 0), (Side.left, 130), (Side.right, 130))
  for seconds in 0..63 {
    expect_baffles_to_count(waits(:rough, toward, :left, F64(seconds), steps_before_poke))
  }
}

expect waits(:rolling, :right, :left).map(it => it.to_fixed(1)) == ["19.8", "11.9", "10.4", "9.7"]

// The waits after this flight is poked, if it's first given each number of baffles.
fn waits_from(flight: Flight, toward: Side) -> List<F64> {
  List.filled_by(4, baffles => {
    var fitted = flight
    fitted.fit_baffles(baffles)
    wait_after_poke(fitted, toward)
  })
}

test "after a poke on deck, three baffles can save less than a third" {
  var flight = opening_with([:both(:set_weather(:glassy)), :both(:pester(:hang(:left)))]).booster
  while flight.plan.phase != :landed { flight.step() }
  for _ in 0..240 { flight.step() }
  seconds = waits_from(flight, :right)
  expect [seconds[0], seconds[3]].map(it => it.to_fixed(1)) == ["12.1", "9.8"]
}

test "after a second poke, one baffle can lose to none" {
  seconds = [0, 1].map(baffles => {
    var flight = opening_with([:both(:fit_baffles(baffles)), :both(:pester(:hang(:right)))]).booster
    for _ in 0..60 { flight.step() }
    wait_after_poke(flight, :right).to_fixed(1)
  })

  expect seconds == ["10.6", "13.6"]
}
