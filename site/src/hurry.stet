// Land now. The autopilot may not cut short its wait for calm, so a hurry leaves the flight alone.
// It flies a copy of the race to its end, and has the clock take that many steps in the time
// allowed.
import ./body { steps_per_second }
import ./moves { Move }
import ./race { Race, after }

// This leaves half of the fifth second for a late frame, and for the card to fade in.
const allowed_ms = 4500

// Just after a poke, an engine can shut down and light again. It's off for good after this long.
const bounce_steps = steps_per_second

// No flight is known to last this long by itself. One that did would need a second hurry.
const horizon = 300 * steps_per_second

// The timetable has the time after the press by which each step has to be taken.
pub type Hurry { timetable: List<Int>, steps_taken: Int = 0, elapsed_ms: F64 }
  claim 0 <= @steps_taken <= @timetable.size
  claim every due in @timetable { 0 <= due <= 4500 }

// It's none if the race is already down for good.
pub fn Hurry.of(race: Race, elapsed_ms: F64 = 0.0) -> Hurry? {
  claim if result is some(hurry) {
    hurry.steps_taken == 0
      and identical(hurry.elapsed_ms, elapsed_ms)
      and ends_after(race, hurry.timetable.size)
  } else {
    ends_after(race, 0)
  }

  descending = forecast(race)
  if descending.is_empty() { return none }
  Hurry {
    timetable: timetable_for(descending, elapsed_ms.to_int_clamped(0, allowed_ms)),
    elapsed_ms,
  }
}

// The same deadline, for a race whose ghost has changed.
pub fn Hurry.replanned(self, race: Race) -> Hurry? {
  claim if result is some(hurry) { identical(hurry.elapsed_ms, @elapsed_ms) }

  Hurry.of(race, @elapsed_ms)
}

// Call this after each frame's usual steps. It returns how many more that frame has to take.
pub fn Hurry.extra_steps(edit self, frame_ms: F64, usual_steps: Size) -> Int {
  claim identical(@timetable, old @timetable) and identical(@elapsed_ms, old @elapsed_ms + frame_ms)
  claim result >= 0
    and @steps_taken == min(old @steps_taken + usual_steps, @timetable.size) + result

  // However the frames fall, the first to end 4.5 seconds after the press takes all that are left.
  claim if @elapsed_ms >= 4500.0 { @steps_taken == @timetable.size }

  // No step is hurried before its time.
  claim if result > 0 { F64(@timetable[@steps_taken - 1]) <= @elapsed_ms }

  @elapsed_ms += frame_ms
  reached = min(@steps_taken + usual_steps, @timetable.size)
  @steps_taken = reached
  while @steps_taken < @timetable.size and F64(@timetable[@steps_taken]) <= @elapsed_ms {
    @steps_taken += 1
  }

  @steps_taken - reached
}

pub fn Hurry.is_over(self) -> Bool { @steps_taken == @timetable.size }

spec fn flown(race: Race, steps: Int) -> Race {
  if steps <= 0 { race } else { after(flown(race, steps - 1), :both(:step)) }
}

spec fn has_lit_engine(race: Race) -> Bool {
  race.booster.engine.is_lit or (race.ghost is some(ghost) and ghost.flight.engine.is_lit)
}

// Left alone, the race has its last engine shut down at just this step, and none lights in the next
// second. That says nothing of one that's still flying after 299 seconds.
spec fn ends_after(race: Race, steps: Int) -> Bool {
  (steps == 0 or has_lit_engine(flown(race, steps - 1)))
    and (steps > 299 * 120
      or every later in steps..steps + 120 { not has_lit_engine(flown(race, later)) })
}

// For each step until every engine is off for good, whether either racer is coming down in it.
fn forecast(start: Race) -> List<Bool> {
  claim ends_after(start, result.size)

  var ahead = start, descending = List<Bool>(), needed = 0
  while descending.size < min(needed + bounce_steps, horizon) {
    invariant identical(ahead, flown(start, descending.size)) and 0 <= needed <= descending.size
    invariant every step in needed..descending.size { not has_lit_engine(flown(start, step)) }

    descending.push(ahead.is_coming_down())
    if not ahead.is_down() { needed = descending.size }
    ahead.play(:both(:step))
  }

  descending.truncate(needed)
  descending
}

// The player wants to watch the landing, so it gets two thirds of the time, however long the wait.
fn timetable_for(descending: [Bool], start_ms: Int) -> List<Int> {
  proved require 0 <= start_ms <= allowed_ms
  claim result.size == descending.size and every due in result { 0 <= due <= allowed_ms }

  wait_ms = (allowed_ms - start_ms) / 3
  descent_ms = allowed_ms - start_ms - wait_ms
  all_descents = descending.count(it => it)
  all_waits = descending.size - all_descents

  var timetable = List<Int>(), waits = 0, descents = 0
  for is_descent in descending {
    if is_descent { descents += 1 } else { waits += 1 }
    timetable.push(
      start_ms + share(wait_ms, waits, all_waits) + share(descent_ms, descents, all_descents)
    )
  }

  timetable
}

fn share(ms: Int, part: Int, whole: Int) -> Int {
  if part == 0 { 0 } else { ms * part / whole }
}

// Choosing what's already chosen is no change, and there's no elastic to let go of in a hurry.
pub fn is_called_off_by(move: Move, race: Race) -> Bool {
  claim if move is :pester(:poke(_, _) | :pull(_, _)) | :launch { result }

  // Any other deed calls it off exactly if it changes something, so the forecast never goes stale.
  claim if move is not (:step | :pester(:poke(_, _) | :pull(_, _)) | :launch)
      and race.booster.world.tether is none {
    result != identical(after(race, :both(move)), race)
  }

  world = race.booster.world
  match move {
    :pester(:poke(_, _) | :pull(_, _)) | :launch => true
    :pester(:hang(leg)) => leg != world.weighted_leg()
    :fit_baffles(baffles) => baffles != world.tank.baffles
    :set_weather(weather) => weather != world.sea.weather
    :step | :pester(:let_go) => false
  }
}
