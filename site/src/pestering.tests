// Whatever a player does, the rules hold at every step, and the booster lands once it's left alone.
import ./booster { Side }
import ./flight { Flight }
import ./flying { Act, Deed }
import ./ruler { footing, sway_of }
import ./sea { Weather }
import ./tank { Baffles }
import ./vector { xy }

// The referee's measurements may differ from the program's by this much.
const rounding = 1e-9

// This keeps its own count of the calm steps, and finds the sway and the feet by its own geometry.
data Referee { flight: Flight, calm_steps: Int = 0 }

fn Referee.allow(edit self, deed: Deed) {
  :both(move) = deed.turn() else panic("a deed reaches the booster")
  move.make(edit @flight)
}

fn Referee.watch_step(edit self) {
  was_landing = @flight.plan.phase == :landing
  @flight.step()
  @calm_steps = if sway_of(@flight.world) <= 0.35 + rounding { @calm_steps + 1 } else { 0 }
  if @flight.plan.phase == :landing and not was_landing { expect @calm_steps >= 240 }
  if @flight.plan.phase == :landing {
    (rocket, deck) = (@flight.world.booster.pose, @flight.world.barge.pose)
    expect (rocket.position.x - deck.position.x).abs() < 2.4
    expect (rocket.angle - deck.angle).cos() > 23.0.to_radians().cos()
  }

  expect @flight.engine.swivel.abs() <= 20.0 and @flight.engine.throttle <= 100.0
  if not @flight.engine.is_lit {
    expect Side.all.all(side => footing(@flight.world, side) > -rounding)
  }
}

fn Referee.sees_landing(edit self) -> Bool {
  @flight.let_go()
  for _ in 0..120 * 90 {
    @watch_step()
    if @flight.plan.phase == :landed { return true }
  }

  false
}

test "a pestered booster keeps the rules, and lands in the end" (script: List<(Deed, u8)>) {
  set_time_limit(120s)
  var referee = Referee { flight: Flight(0, :rolling) }
  for (deed, pause) in script {
    referee.allow(deed)
    for _ in 0..Int(pause) { referee.watch_step() }
  }

  expect referee.sees_landing()
}

test "a booster that's batted over and over still comes home" {
  set_time_limit(120s)
  var referee = Referee { flight: Flight(each(0, 3), :rough) }
  finger = xy(each(12.0, -7.0), each(0.0, -12.0))
  for _ in 0..each(3, 10, 40) {
    referee.flight.poke(booster.nose, finger)
    for _ in 0..20 { referee.watch_step() }
  }

  expect referee.sees_landing()
}

// These three each caught a fault: a runaway, a weave that never died down, and a booster that
// stayed wedged against the end of the barge.

test "a hard poke up and across doesn't send the booster out to sea" {
  var referee = Referee { flight: Flight(0, :glassy) }
  referee.allow(:poke(1, 9, 6))
  for _ in 0..1200 {
    referee.watch_step()
    expect referee.flight.world.is_in_reach()
  }
}

test "the weave dies down even when the fuel is hitting the walls" {
  var referee = Referee { flight: Flight(0, :rolling) }
  referee.allow(:poke(0, each(4, 7, 9), each(-7, 0, 7)))
  expect referee.sees_landing()
}

test "a booster that's knocked into the sea gets past the end of the barge" {
  var referee = Referee { flight: Flight(each(0, 3), :rolling) }
  (height, pokes) = each((-3.0, 10), (-1.0, 3))
  finger = xy(each(7.0, 9.0), each(-7.0, 0.0, 7.0)).limited_to(9.0)
  for _ in 0..pokes {
    referee.flight.poke(xy(0.0, height), finger)
    for _ in 0..70 { referee.watch_step() }
  }

  expect referee.sees_landing()
}

test "a lopsided booster lands in any weather, with any tank" (baffles: Baffles, weather: Weather) {
  var referee = Referee { flight: Flight(baffles, weather) }
  referee.allow(:hang(each(Side.left, Side.right)))
  referee.allow(:poke(3, each(0, 7), 0))
  expect referee.sees_landing()
}

test "a booster that's stamped into a tilted deck keeps the rules" {
  var referee = Referee { flight: Flight(0, :rolling) }
  for (deed, pause) in [(Act.let_go, 441), (:blow(:rough), 146), (:pull(-2, 0, 0), 419)] {
    referee.allow(deed)
    for _ in 0..pause { referee.watch_step() }
  }

  referee.allow(:poke(1, 3, -12))
  for _ in 0..30 { referee.watch_step() }
  expect referee.sees_landing()
}

// A long search found this script. The weight met the heaving deck before the feet did, and the
// autopilot went on leaning against it. So it spoiled its own landing five times, in step with the
// swell.
const long_struggle: List<(Deed, Int)> = [
  (:let_go, 45),
  (:poke(0, 2, 0), 27),
  (:pull(0, 0, 0), 13),
  (:let_go, 9),
  (:poke(0, 3, 2), 9),
  (:poke(2, 4, 3), 65),
  (:poke(1, 0, 3), 8),
  (:poke(0, 5, 0), 259),
  (:poke(0, 8, 5), 20),
  (:pull(1, 0, 0), 0),
  (:poke(1, 3, 5), 7),
  (:poke(0, 1, 5), 5),
  (:let_go, 6),
  (:poke(2, 3, 4), 13),
  (:poke(0, 4, 0), 11),
  (:pull(2, -18, 19), 255),
  (:let_go, 12),
  (:poke(2, 5, 1), 4),
  (:pull(0, 3, 0), 4),
  (:poke(2, 3, 4), 2),
  (:hang(:right), 246),
  (:hang(none), 0),
  (:let_go, 4),
  (:fit(1), 0),
  (:pull(1, 0, 0), 10),
  (:hang(:right), 5),
  (:let_go, 246),
  (:pull(0, 0, 0), 7),
  (:hang(none), 0),
  (:let_go, 52),
  (:blow(:rough), 18),
  (:pull(3, 0, 0), 17),
  (:hang(:right), 0),
]

test "a lopsided booster on a rough sea doesn't keep waving itself off" {
  var referee = Referee { flight: Flight(0, :rolling) }
  for (deed, pause) in long_struggle {
    referee.allow(deed)
    for _ in 0..pause { referee.watch_step() }
  }

  expect referee.sees_landing()
}
