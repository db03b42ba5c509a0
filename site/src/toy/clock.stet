// Turns the time between frames into steps of the flight.
import ../body { step_seconds }
import ../current
import ../logbook { event_of }
import ../sound
import ./land_now
import ./reactions
import ./records
import ./smoke
import ./viewpoint

const slow_motion = 0.3

// A hidden tab gets no frames, so a longer gap than this counts as this long, except in a hurry.
const longest_frame_ms = 100.0

pub var is_paused = Window.matches_media("(prefers-reduced-motion: reduce)")
pub var is_slow = false

// The time that has passed since the last whole step.
pub var spare_seconds = 0.0

// The world's time, less what a hurry has added. What's only for show goes by this.
pub var unhurried_seconds = 0.0

pub fn advance(frame_ms: F64) {
  // The clock only takes steps.
  claim never uses current.allow
  claim never uses current.choose

  if @is_paused { return }
  usual_seconds = flight_seconds_in(frame_ms)
  usual_steps = steps_due_after(usual_seconds)
  for _ in 0..usual_steps { step(is_extra: false) }

  extra_steps = land_now.extra_steps(frame_ms, usual_steps)
  for _ in 0..extra_steps { step(is_extra: true) }
  land_now.end_if_over()

  sound.rumble(current.flight.engine.throttle / 100.0)
  viewpoint.follow(usual_seconds + F64(extra_steps) * step_seconds)
}

fn flight_seconds_in(frame_ms: F64) -> F64 {
  real_seconds = min(frame_ms, longest_frame_ms) / 1000.0
  if @is_slow { slow_motion * real_seconds } else { real_seconds }
}

// Whatever is left over is kept for the next frame.
fn steps_due_after(seconds: F64) -> Size {
  var steps: Size = 0
  @spare_seconds += seconds
  while @spare_seconds >= step_seconds {
    @spare_seconds -= step_seconds
    steps += 1
  }

  steps
}

fn step(is_extra: Bool) {
  before = current.flight.plan.phase
  current.step()
  event = event_of(before, current.flight)
  records.add_step(event)

  // A hurry for the ghost would otherwise sweep away the booster's confetti and its remark.
  if not is_extra {
    @unhurried_seconds += step_seconds
    smoke.step()
  }

  reactions.to_step(event)
}

pub fn toggle_pause() { @is_paused = not @is_paused }
pub fn toggle_slow() { @is_slow = not @is_slow }
internal fn end_pause() { @is_paused = false }
