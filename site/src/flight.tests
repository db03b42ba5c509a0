import random
import ./barge
import ./logbook { Event, event_of }
import ./plan { Phase }
import ./tank { Tank }
import ./vector { xy }

// Flies until the booster has landed, and returns the seconds that it took.
fn Flight.seconds_to_land(edit self) -> F64? {
  for step in 0..120 * 90 {
    if @plan.phase == :landed { return F64(step) / 120.0 }
    @step()
  }

  none
}

fn poked(baffles: Baffles, weather: Weather = :rolling, speed: F64 = 7.0) -> Flight {
  var flight = Flight(baffles, weather)
  flight.poke(booster.nose, xy(speed, 0.0))
  flight
}

test "left alone, the booster hovers for two seconds and then lands gently" (weather: Weather) {
  var flight = Flight(0, weather)
  for _ in 0..239 { flight.step() }
  expect flight.plan.phase == :hovering
  flight.step()
  expect flight.plan.phase == :landing

  while not Readings.of(flight.world).is_touching() { flight.step() }
  expect (flight.world.booster.velocity - flight.world.barge.velocity).length() < 0.8
  expect flight.seconds_to_land() is some(seconds) and seconds < 2.0
  expect not flight.engine.is_lit
}

test "each baffle gets a poked booster down sooner, and three halve the time" {
  times = [0, 1, 2, 3].map(baffles => {
    var flight = poked(baffles)
    flight.seconds_to_land() else panic("it never landed")
  })

  expect times[0] > times[1] > times[2] > times[3]
  expect times[0] > 2.0 * times[3]
}

// Counts how often the booster changes the way it's turning, before it begins to land.
fn weaves(take flight: Flight) -> Int {
  var count = 0, way = 0.0
  while flight.plan.phase == :hovering {
    flight.step()
    spin = flight.world.booster.spin
    if spin.abs() > 0.08 and spin.sign() != way {
      way = spin.sign()
      count += 1
    }
  }

  count
}

test "baffles turn weaving into a bob" {
  expect weaves(poked(0)) >= 20
  expect weaves(poked(3)) <= 4
}

test "the booster keeps its height until the landing begins" (baffles: Baffles, weather: Weather) {
  var flight = poked(baffles, weather, speed: each(0.0, -3.0, 7.0))

  // It hovers at 3.2 meters, and sags under a weight until it has learned the load.
  (leg, lowest) = each((none, 2.4), (some(Side.left), 2.0))
  flight.hang_weight(leg)
  while flight.plan.phase == :hovering {
    feet = flight.world.booster.pose.position.y - 3.1
    expect feet - flight.world.barge.pose.position.y > lowest
    flight.step()
  }
}

test "a poke on the way down waves the landing off" {
  var flight = Flight(3, :rolling)
  for _ in 0..360 { flight.step() }
  flight.poke(booster.nose, xy(7.0, 0.0))
  flight.step()
  expect flight.plan == Plan()
}

// A booster that has just begun to land, and is then put somewhere else with its fuel at rest.
fn landing_from(across: F64, tilt: F64) -> Flight {
  var flight = Flight(3, :glassy)
  while flight.plan.phase != :landing { flight.step() }
  flight.world.booster.pose.position.x = across
  flight.world.booster.pose.angle = flight.world.barge.pose.angle + tilt
  flight.world.tank = Tank(flight.world.booster, 3)
  flight
}

test "a landing is called off at the edge of the pad or at a tilt of 23 degrees, however calm" {
  way = each(-1.0, 1.0)
  (across, degrees, phase) =
    each((2.39, 22.8, Phase.landing), (2.41, 0.0, :hovering), (0.0, 23.0, :hovering))

  var flight = landing_from(way * across, way * degrees.to_radians())
  flight.step()
  expect flight.world.sway() < 0.35 and flight.plan.phase == phase
}

test "a landed booster stays put, until it's knocked off a foot and lights its engine" {
  var flight = Flight(0, :rough)
  expect flight.seconds_to_land() is not none
  for _ in 0..7200 {
    flight.step()
    expect not flight.engine.is_lit
  }

  flight.poke(booster.nose, xy(7.0, 0.0))
  for _ in 0..30 { flight.step() }
  expect flight.engine.is_lit
  expect flight.seconds_to_land() is not none
}

test "a landed booster that's left for 40 minutes on a rough sea is still standing" {
  set_time_limit(120s)
  var flight = Flight(0, :rough)
  expect flight.seconds_to_land() is not none
  for _ in 0..120 * 60 * 40 {
    flight.step()
    expect not flight.engine.is_lit
  }
}

// The sea repeats itself after this many steps.
const swell_steps = 7540

test "wherever it stands, each round of the swell leaves a booster where it was" (
  baffles: Baffles,
  weather: Weather,
  leg: Side?,
  dragged_to: i8,
) {
  set_time_limit(120s)
  var flight = Flight(baffles, weather)
  flight.hang_weight(leg)
  expect flight.seconds_to_land() is not none
  flight.pull(xy(0.0, 0.0), xy(F64(dragged_to).clamp(-3.0, 3.0), 4.0))
  for _ in 0..1200 { flight.step() }
  flight.let_go()
  expect flight.seconds_to_land() is not none

  // The first round lets it settle.
  for _ in 0..swell_steps { flight.step() }
  settled = flight.world.booster.pose.position.x

  // A weight can slide until its cord is taut, and then tugs the booster a little way after it.
  (rounds, slack) = if leg is none { (1, 0.002) } else { (10, 0.1) }
  for _ in 0..rounds * swell_steps { flight.step() }
  expect not flight.engine.is_lit and flight.world.booster.pose.position.x.is_near(settled, slack)
}

test "the elastic can still drag a landed booster off the deck" (weather: Weather) {
  var flight = Flight(3, weather)
  expect flight.seconds_to_land() is not none
  flight.pull(xy(0.0, 0.0), xy(each(-12.0, 12.0), 4.0))
  while not flight.engine.is_lit {
    flight.step()
    expect flight.world.sea.seconds < 20.0
  }
}

test "a launch that's asked for in the air isn't kept for later" {
  var flight = Flight(3, :glassy)
  flight.ask_for_launch()
  expect flight.seconds_to_land() is not none
  flight.step()
  expect flight.plan.phase == :landed

  flight.ask_for_launch()
  for _ in 0..240 { flight.step() }
  expect Readings.of(flight.world).altitude() > 2.0
}

test "a booster that's held aside leans against the pull, and won't land until it's let go" {
  var flight = Flight(3, :glassy)
  flight.pull(xy(0.0, 0.5), xy(6.0, 7.8))
  for _ in 0..2400 { flight.step() }
  expect 3.0 < flight.world.booster.pose.position.x < 6.0 and flight.world.booster.pose.angle > 0.1
  expect (flight.plan.phase, flight.plan.calm_steps) == (:hovering, 240)
  flight.let_go()
  expect flight.seconds_to_land() is not none
}

test "hanging the weight where it already hangs changes nothing" {
  var flight = Flight(3, :glassy)
  flight.hang_weight(:left)
  for _ in 0..100 { flight.step() }
  before = flight
  flight.hang_weight(:left)
  expect flight == before
}

// Counts the landings that a booster with the weight on spoils by itself, on a rough sea.
fn wave_offs(baffles: Baffles, leg: Side, sea_seconds: F64) -> Int {
  var flight = Flight(baffles, :rough), count = 0
  flight.world.sea.seconds = sea_seconds
  flight.world.barge.pose = barge.afloat_on(flight.world.sea)
  flight.hang_weight(leg)
  while flight.plan.phase != :landed {
    was_landing = flight.plan.phase == :landing
    flight.step()
    if was_landing and flight.plan.phase == :hovering { count += 1 }
    expect flight.world.sea.seconds < sea_seconds + 60.0
  }

  count
}

test "wherever the swell has got to, a lopsided booster needs no second try" {
  set_time_limit(120s)

  // The sea repeats itself every 63 seconds.
  for seconds in 0..63 {
    for baffles in 0..=3 {
      for leg in Side.all { expect wave_offs(baffles, leg, F64(seconds)) == 0 }
    }
  }
}

test "a booster that's left alone lands at its first try, and stays down" (seed: u32) {
  set_time_limit(120s)
  var dice = random.new(seed)
  for weather in Weather.all {
    for leg in [none, some(Side.left), some(Side.right)] {
      var flight = Flight(dice.below(4), weather), events = List<Event>(), steps_down = 0
      flight.world.sea.seconds = 63.0 * dice.float()
      flight.world.barge.pose = barge.afloat_on(flight.world.sea)
      flight.hang_weight(leg)
      flight.poke(xy(0.0, 5.7 * dice.float() - 2.0), xy(14.0 * dice.float() - 7.0, 0.0))
      while steps_down < 360 {
        before = flight.plan.phase
        flight.step()
        if event_of(before, flight) is some(event) { events.push(event) }
        if flight.plan.phase == :landed { steps_down += 1 }
        expect flight.world.sea.seconds < 63.0 + 90.0
      }

      expect events == [:cleared_to_land, :landed]
    }
  }
}
