import ./booster { Side }
import ./flying { Act, fly, opening_with }
import ./mischief
import ./vector { xy }

// What someone with a watch saw after a press.
data Viewing { race: Race, ms: Int = 0, booster_descent_ms: Int = 0, ghost_descent_ms: Int = 0 }

// This does what the page's clock does, until the hurry is over or `limit_ms` has passed.
fn Viewing.watch(
  edit self,
  edit hurry: Hurry,
  frame_ms: Int,
  usual_steps: Size,
  limit_ms: Int = 5000,
) {
  while not hurry.is_over() and @ms < limit_ms {
    fly(edit @race, usual_steps + hurry.extra_steps(F64(frame_ms), usual_steps))
    @ms += frame_ms
    if @race.booster.plan.phase == :landing { @booster_descent_ms += frame_ms }
    if @race.ghost?.flight.plan.phase == :landing { @ghost_descent_ms += frame_ms }
  }
}

fn hurry_for(race: Race) -> Hurry { Hurry.of(race) else panic("it's already down") }

fn viewing_of(race: Race, frame_ms: Int = 25, usual_steps: Size = 3) -> Viewing {
  var viewing = Viewing { race }, hurry = hurry_for(race)
  viewing.watch(edit hurry, frame_ms, usual_steps)
  viewing
}

fn Viewing.expect_down_for_good(edit self) {
  expect @ms <= 4500
  for _ in 0..5 * 120 {
    expect @race.booster.plan.phase == :landed
    expect @race.ghost.map(ghost => ghost.flight.plan.phase) is none | some(:landed)
    fly(edit @race, 1)
  }
}

test "the opening's 23 seconds take 4.5, and 3 of those are the descent" {
  (frame_ms, usual_steps) = each((25, 3), (25, 1), (100, 12), (4, 0))
  var viewing = viewing_of(opening_with([]), frame_ms, usual_steps)
  expect viewing.ms == 4500 and (viewing.booster_descent_ms - 3000).abs() <= frame_ms
  viewing.expect_down_for_good()
}

test "with a ghost, each is seen to come down, and the verdict is what it would have been" {
  viewing = viewing_of(opening_with([:toggle_ghost]))
  expect viewing.ms == 4500 and viewing.race.verdict() == :ghost_wins(121)
  expect viewing.booster_descent_ms > 1400 and viewing.ghost_descent_ms > 1400
}

test "a landing that's nearly over isn't slowed" {
  var race = opening_with([:both(:fit_baffles(3))])
  fly(edit race, 10 * 120)
  expect 1150 <= viewing_of(race).ms <= 1275
  fly(edit race, 2 * 120)
  expect Hurry.of(race) is none
}

test "after any pestering, both are down in time" (script: List<(Act, u8)>, is_slow: Bool) {
  set_time_limit(120s)
  var race = opening_with([:toggle_ghost])
  for (act, pause) in script {
    race.play(act.turn())
    fly(edit race, Int(pause))
  }

  race.play(:both(:pester(:let_go)))
  if race.is_down() { return }
  was_hovering = race.booster.plan.phase == :hovering
  var viewing = viewing_of(race, 25, if is_slow { 1 } else { 3 })
  if was_hovering { expect viewing.booster_descent_ms >= 750 }
  viewing.expect_down_for_good()
}

test "a booster that's been batted far out to sea is down in time" {
  var race = opening_with([:toggle_ghost, :both(:set_weather(:rough))])
  race.play(:both(:pester(:hang(each(Side.left, Side.right)))))
  for _ in 0..40 {
    race.play(:both(:pester(:poke(booster.nose, xy(10.5, 0.0)))))
    fly(edit race, 20)
  }

  var viewing = viewing_of(race)
  viewing.expect_down_for_good()
}

test "an engine that shuts down and lights again doesn't end the hurry" {
  var race = opening_with([:both(:fit_baffles(3))])
  while race.booster.plan.planted_steps < 17 { fly(edit race, 1) }
  race.play(:both(:pester(mischief.nose_poke(:left))))

  var alone = copy race
  fly(edit alone, 2)
  expect alone.is_down()
  fly(edit alone, 5 * 120)
  expect not alone.is_down()

  var viewing = viewing_of(race)
  viewing.expect_down_for_good()
}

test "a ghost that joins late keeps to the same deadline" {
  race = opening_with([:both(:fit_baffles(3))])
  var viewing = Viewing { race }, hurry = hurry_for(race)
  viewing.watch(edit hurry, 25, 3, limit_ms: each(0, 200, 1400, 4475))
  viewing.race.play(:toggle_ghost)
  hurry = hurry.replanned(viewing.race) else panic("it's already down")
  viewing.watch(edit hurry, 25, 3)
  viewing.expect_down_for_good()
}

test "the forecast ends, even for a race that doesn't" {
  held = opening_with([:both(:pester(:pull(xy(0.0, 0.0), xy(9.0, 7.0))))])
  expect forecast(held).size == 36_000
}

test "a deed calls it off, unless it chooses what's already chosen" {
  race = opening_with([:both(:pester(:hang(:left)))])
  changes: List<Move> = [
    :pester(mischief.nose_poke(:left)),
    :pester(mischief.tug(:left, xy(0.0, 7.0))),
    :launch,
    :pester(:hang(:right)),
    :pester(:hang(none)),
    :fit_baffles(1),
    :set_weather(:rough),
  ]

  others: List<Move> = [:pester(:hang(:left)), :fit_baffles(0), :set_weather(:rolling), :step]
  expect changes.all(move => is_called_off_by(move, race))
  expect not others.any(move => is_called_off_by(move, race))
}
