import ./flying { Act, fly, opening_with }
import ./mischief
import ./vector { xy }

fn Race.rival(self) -> Ghost { @ghost else panic("the ghost is off") }

fn Race.is_fresh_with(self, baffles: Baffles) -> Bool {
  var copied = @booster
  copied.fit_baffles(baffles)
  @rival() == Ghost { flight: copied, score: Score { booster_steps: 0, ghost_steps: 0 } }
}

test "a ghost starts as a copy, in the air or on deck, with the other kind of tank" {
  (own, ghosts) = each((0, 3), (1, 0), (2, 0), (3, 0))
  var race = opening_with([:both(:fit_baffles(own)), :both(:pester(:hang(:left)))])
  fly(edit race, each(0, 1100, 4000))
  expect race.ghost is none
  race.play(:toggle_ghost)
  expect race.is_fresh_with(ghosts)

  // Its baffles aren't remembered while it's off, and can't be chosen then.
  for turn in [Turn.fit_ghost(2), :toggle_ghost, :fit_ghost(1)] { race.play(turn) }
  expect race.ghost is none
  race.play(:toggle_ghost)
  expect race.is_fresh_with(ghosts)
}

test "a change of either tank starts it afresh, and choosing the same number doesn't" {
  var race = opening_with([:toggle_ghost])
  fly(edit race, 300)
  apart = race
  for turn in [Turn.fit_ghost(3), :both(:fit_baffles(0))] { race.play(turn) }
  expect race == apart and not race.is_fresh_with(3)

  (turn, baffles) = each((Turn.fit_ghost(1), 1), (Turn.both(:fit_baffles(2)), 3))
  race.play(turn)
  expect race.is_fresh_with(baffles)
}

test "a launch brings back a ghost that's still in the air, and launches both" {
  var race = opening_with([:both(:fit_baffles(3)), :toggle_ghost])
  fly(edit race, 1400)
  expect (race.booster.plan.phase, race.rival().flight.plan.phase) == (:landed, :hovering)
  race.play(:both(:launch))
  expect race.is_fresh_with(0)
  fly(edit race, 1)
  expect race.booster.engine.is_lit and race.rival().flight.engine.is_lit
}

test "a poke misses whichever is out of reach, and strikes the other" {
  var race = opening_with([:both(:fit_baffles(each(0, 3))), :toggle_ghost]), split_pokes = 0
  for _ in 0..40 {
    before = race
    race.play(:both(:pester(:poke(xy(0.0, 3.7), xy(10.5, 0.0)))))
    hits = [(before.booster, race.booster), (before.rival().flight, race.rival().flight)].map(
      ((was, now)) => (was.world.booster.pose.position.length() <= 17.0, was != now)
    )

    expect hits.all(((is_near, is_struck)) => is_near or not is_struck)
    expect race.rival().score == Score {}
    if hits.any(it => not it.0) and hits.any(it => it.1) { split_pokes += 1 }
    fly(edit race, 60)
  }

  expect split_pokes > 0
}

// Flies until both engines are off, and returns the booster's reading and the ghost's.
fn Race.finish(edit self) -> (Int, Int) {
  for _ in 0..120 * 90 {
    fly(edit self, 1)
    if not @booster.engine.is_lit and not @rival().flight.engine.is_lit { break }
    expect @verdict() is none
  }

  (score.tenths_in(@rival().score.booster_steps), score.tenths_in(@rival().score.ghost_steps))
}

test "after the opening poke, three baffles beat none by 12.1 seconds, and one by 3.7" {
  var race = opening_with([:toggle_ghost])
  expect race.finish() == (233, 112) and race.verdict() == :ghost_wins(121)
  race = opening_with([:both(:fit_baffles(3)), :toggle_ghost, :fit_ghost(1)])
  expect race.finish() == (112, 149) and race.verdict() == :booster_wins(37)
}

test "a poke after 15 seconds knocks the ghost off the deck, and it wins by 13.3" {
  var race = opening_with([:toggle_ghost])
  fly(edit race, 15 * 120)
  expect race.booster.engine.is_lit and not race.rival().flight.engine.is_lit
  race.play(:both(:pester(mischief.nose_poke(:left))))
  expect race.rival().score == Score {}
  expect race.finish() == (231, 98) and race.verdict() == :ghost_wins(133)
}

test "a poke, a pull and a change of the weight reset the stopwatches, and the rest don't" {
  (move, steps) = each(
    (Move.pester(mischief.nose_poke(:left)), 0),
    (Move.pester(:pull(xy(0.0, 0.0), xy(3.0, 7.0))), 0),
    (Move.pester(:hang(:right)), 0),
    (Move.pester(:hang(none)), 0),
    (Move.pester(:hang(:left)), 50),
    (Move.pester(:let_go), 50),
    (Move.set_weather(:rough), 50),
  )

  var race = opening_with([:both(:pester(:hang(:left))), :toggle_ghost])
  fly(edit race, 50)
  race.play(:both(move))
  expect race.rival().score == Score { booster_steps: steps, ghost_steps: steps }
}

test "the booster flies as it does alone, whatever the ghost does" (script: List<(Act, u8)>) {
  set_time_limit(120s)
  var race = opening_with([:toggle_ghost])
  var alone = copy race.booster
  for (act, pause) in script {
    race.play(act.turn())
    if act.turn() is :both(move) { move.make(edit alone) }
    fly(edit race, Int(pause))
    for _ in 0..Int(pause) { alone.step() }
    expect race.booster == alone
  }
}

test "with the same baffles, the two never part" (baffles: Baffles, script: List<(Act, u8)>) {
  set_time_limit(120s)
  var race = opening_with([:both(:fit_baffles(baffles)), :toggle_ghost, :fit_ghost(baffles)])
  for (act, pause) in script {
    if act is :fit(_) | :fit_ghost(_) | :toggle_ghost { continue }
    race.play(act.turn())
    fly(edit race, Int(pause))
    expect race.rival().flight == race.booster
  }

  // The first landing may come too soon after a reset for a verdict, but a whole flight can't.
  for move in [Move.pester(:let_go), :launch] {
    race.play(:both(move))
    _ = race.finish()
  }

  expect race.verdict() == :dead_heat
}
