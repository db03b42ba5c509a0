// What README.md says that baffles are worth, and where that stops.
import ./booster { Side }
import ./sea { Weather }

// The seconds from one press of a Poke button until the landing begins, by the number of baffles.
fn waits(weather: Weather, toward: Side, weight: Side?) -> List<F64> {
  List.filled_by(4, baffles => {
    var flight = Flight(baffles, weather), steps = 0
    flight.hang_weight(weight)
    mischief.nose_poke(toward).inflict_on(edit flight)
    while flight.plan.phase == :hovering {
      flight.step()
      steps += 1
      expect steps < 120 * 60
    }

    F64(steps) / 120.0
  })
}

expect seconds_to_settle.map(seconds => seconds.to_fixed(1)) == ["18.9", "10.7", "7.1", "6.8"]

test "with no weight, each baffle shortens the wait, from about 19 seconds to about 7" (
  weather: Weather,
  toward: Side,
) {
  seconds = waits(weather, toward, none)
  expect seconds[0] > seconds[1] > seconds[2] > seconds[3]
  expect seconds[0].is_near(19.0, 0.7) and seconds[3].is_near(7.0, 0.3)
}

test "with the weight on, three baffles save less than three seconds" (
  weather: Weather,
  toward: Side,
  leg: Side,
) {
  seconds = waits(weather, toward, leg)
  expect seconds.all(wait => 11.5 < wait < 16.5)
  expect 0.5 < seconds[0] - seconds[3] < 3.0
}

test "with the weight on, a third baffle can lengthen the wait" {
  seconds = waits(:rolling, :right, :left)
  expect seconds.map(wait => wait.to_fixed(1)) == ["14.1", "13.9", "12.4", "13.4"]
}

test "baffles count with the weight on the left leg and a poke to the right" {
  [bare, one, two, three] = waits(each(Weather.rolling, Weather.rough), :right, :left)
    else panic("there should be four tanks")

  expect bare <= 30.0 and one < bare and two < bare
  expect three <= bare * 2.0 / 3.0
}
