// What the help and README.md say that baffles are worth.
import random
import test_tabs { css }
import ./booster { Side }
import ./flight { hovering_at }
import ./flying { opening_with }
import ./sea { Weather }
import ./visitor { open_toy }

// The seconds from one press of a Poke button until the landing begins, by the number of baffles.
// A poke that would come after the landing has begun comes just as it begins.
fn waits(
  weather: Weather,
  toward: Side,
  weight: Side?,
  sea_seconds: F64 = 0.0,
  steps_before_poke: Int = 0,
) -> List<F64> {
  List.filled_by(4, baffles => {
    var flight = hovering_at(sea_seconds, baffles, weather)
    flight.hang_weight(weight)
    for _ in 0..steps_before_poke {
      if flight.plan.phase == :hovering { flight.step() }
    }

    wait_after_poke(flight, toward)
  })
}

fn wait_after_poke(take flight: Flight, toward: Side) -> F64 {
  var steps = 0
  mischief.nose_poke(toward).inflict_on(edit flight)
  while steps == 0 or flight.plan.phase != :landing {
    flight.step()
    steps += 1
    expect steps < 120 * 60

    // On deck, a poke may not lift a foot, and then there's nothing to wait for.
    if steps == 120 and flight.plan.phase == :landed { return 0.0 }
  }

  // That landing has to be the only one that it needs.
  while flight.plan.phase == :landing { flight.step() }
  expect flight.plan.phase == :landed
  F64(steps) / 120.0
}

expect seconds_to_settle.map(seconds => seconds.to_fixed(1)) == ["18.9", "10.7", "7.1", "6.8"]

test "with no weight, each baffle shortens the wait, from about 19 seconds to about 7" (
  weather: Weather,
  toward: Side,
) {
  seconds = waits(weather, toward, none)
  expect seconds[0] > seconds[1] > seconds[2] > seconds[3]
  expect seconds[0].is_near(19.0, 0.7) and seconds[3].is_near(7.0, 0.3)
}

fn expect_baffles_to_count(seconds: [F64]) {
  [bare, one, two, three] = seconds else panic("there should be four tanks")
  expect bare <= 30.0 and one < bare and two < bare
  expect three <= bare * 2.0 / 3.0
}

test "baffles count with the weight on, on any sea, toward either side and on either leg" (
  weather: Weather,
  toward: Side,
  leg: Side,
) {
  expect_baffles_to_count(waits(weather, toward, leg))
}

// Nobody hangs the weight and pokes in the same step, or just as the sea's clock starts.
test "baffles count wherever the swell is, and however long the weight has hung" (seed: u32) {
  set_time_limit(120s)
  var dice = random.new(seed)
  for weather in Weather.all {
    (toward, leg) = (Side.all[dice.below(2)], Side.all[dice.below(2)])
    (sea_seconds, steps_before_poke) = (63.0 * dice.float(), dice.below(600))
    expect_baffles_to_count(waits(weather, toward, leg, sea_seconds, steps_before_poke))
  }
}

// Chance seldom finds the moments at which a rough sea does the most to a wait.
test "baffles count at each second of a rough swell" {
  set_time_limit(120s)
  (toward, steps_before_poke) = each((Side.left, 0), (Side.left, 130), (Side.right, 130))
  for seconds in 0..63 {
    expect_baffles_to_count(waits(:rough, toward, :left, F64(seconds), steps_before_poke))
  }
}

expect waits(:rolling, :right, :left).map(it => it.to_fixed(1)) == ["19.8", "11.9", "10.4", "9.7"]

// The waits after this flight is poked, if it's first given each number of baffles.
fn waits_from(flight: Flight, toward: Side) -> List<F64> {
  List.filled_by(4, baffles => {
    var fitted = flight
    fitted.fit_baffles(baffles)
    wait_after_poke(fitted, toward)
  })
}

test "after a poke on deck, three baffles can save less than a third" {
  var flight = opening_with([:both(:set_weather(:glassy)), :both(:pester(:hang(:left)))]).booster
  while flight.plan.phase != :landed { flight.step() }
  for _ in 0..240 { flight.step() }
  seconds = waits_from(flight, :right)
  expect [seconds[0], seconds[3]].map(it => it.to_fixed(1)) == ["12.1", "9.8"]
}

test "after a second poke, one baffle can lose to none" {
  seconds = [0, 1].map(baffles => {
    var flight = opening_with([:both(:fit_baffles(baffles)), :both(:pester(:hang(:right)))]).booster
    for _ in 0..60 { flight.step() }
    wait_after_poke(flight, :right).to_fixed(1)
  })

  expect seconds == ["10.6", "13.6"]
}

type Start = still_hover | weave | deck

// A booster with the weight on, which has come to this state after an earlier poke.
fn drawn_at(start: Start, edit dice: random.Rng) -> Flight {
  var flight = hovering_at(63.0 * dice.float(), dice.below(4), Weather.all[dice.below(3)])
  flight.hang_weight(Side.all[dice.below(2)])
  mischief.nose_poke(Side.all[dice.below(2)]).inflict_on(edit flight)
  for _ in 0..30 + dice.below(120) { flight.step() }

  // The headline says "Holding steady" from the 40th calm step.
  calm_steps = 40 + dice.below(200)
  match start {
    :weave => {}
    :still_hover => while flight.plan.calm_steps < calm_steps { flight.step() }
    :deck => while flight.plan.phase != :landed { flight.step() }
  }

  flight
}

test "the help promises a third from just those starts at which baffles give it" with test_tabs {
  set_time_limit(240s)
  tab = open_toy()
  tab.press("?")
  sentences =
    tab.texts(css("dialog p")).flat_map(it => it.split('.').list().map(part => Text(part)))
  [promise] = sentences.filter(it => it.contains("a third")) else panic("there should be one")

  var dice = random.new(1)
  for start in Start.all {
    is_promised = start == :still_hover or not promise.contains("in a still hover")
    trials =
      List.filled_by(20, _ => waits_from(drawn_at(start, edit dice), Side.all[dice.below(2)]))
    expect trials.all(seconds => seconds[3] <= seconds[0] * 2.0 / 3.0) == is_promised
    if start == :still_hover {
      for seconds in trials { expect_baffles_to_count(seconds) }
    }
  }
}
