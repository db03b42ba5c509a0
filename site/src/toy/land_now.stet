// The hurry that's under way, if there is one. hurry.stet has its rules.
import ../current
import ../hurry { Hurry }
import ../moves { Move }
import ./clock

var hurry: Hurry? = none

pub live is_available = not current.race.is_down() and current.flight.world.tether is none
pub live is_under_way = @hurry is not none and not current.race.is_down()

pub fn press() {
  // The press itself does nothing to the flight, and a second one does nothing at all.
  claim identical(current.race, old current.race) and clock.is_slow == old clock.is_slow
  claim if (old @hurry) is not none
      or current.race.is_down()
      or current.race.booster.world.tether is not none {
    identical(@hurry, old @hurry) and clock.is_paused == old clock.is_paused
  } else {
    not clock.is_paused and @hurry is not none
  }

  if not @is_available or @hurry is not none { return }
  clock.end_pause()
  @hurry = Hurry.of(current.race)
}

// The clock calls these two in each frame, before and after it takes the extra steps.

internal fn extra_steps(frame_ms: F64, usual_steps: Size) -> Int {
  if edit @hurry is some(under_way) { under_way.extra_steps(frame_ms, usual_steps) } else { 0 }
}

internal fn end_if_over() {
  // The new hurry is none, unless the flight has outlasted the forecast.
  if @hurry is some(under_way) and under_way.is_over() { @hurry = Hurry.of(current.race) }
}

// player.stet calls these two, before each deed and after each choice about the ghost.

internal fn call_off_for(deed: Move) {
  if hurry.is_called_off_by(deed, current.race) { @hurry = none }
}

internal fn plan_again() {
  if @hurry is some(under_way) { @hurry = under_way.replanned(current.race) }
}
