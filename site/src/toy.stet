// The page's state around the flight, and the clock that moves it.
import ./body { step_seconds }
import ./booster { Side }
import ./camera
import ./current
import ./effects { Effects }
import ./hurry { Hurry }
import ./logbook { Event, Logbook, event_of }
import ./mischief { Kind, Mischief }
import ./moves { Move }
import ./pointer
import ./race { Turn }
import ./remarks { Remark }
import ./sea { Weather }
import ./sound
import ./stunts { Stunt }
import ./tank { Baffles }
import ./trace { Trace }
import ./trophies
import ./vector { Vector }

const slow_motion = 0.3

// A hidden tab gets no frames, so a longer gap than this counts as this long, except in a hurry.
const longest_frame_ms = 100.0

pub var history = Trace()
pub var log = Logbook {}
pub var air = Effects()
var last_remark: Remark? = none
pub var view = camera.home
pub var untried: List<Kind> = [:poke, :drag, :weight]
pub var is_paused = Window.matches_media("(prefers-reduced-motion: reduce)")
pub var is_slow = false
var rush: Hurry? = none

// The time that has passed since the last whole step.
pub var spare_seconds = 0.0

// The world's time, less what a hurry has added. What's only for show goes by this.
pub var unhurried_seconds = 0.0

pub live remark: Text? = match @last_remark {
  some(last) if last.is_fresh(@unhurried_seconds) => last.text
  else => none
}

pub live can_land_now = not current.race.is_down() and current.flight.world.tether is none
pub live is_landing_now = @rush is not none and not current.race.is_down()

pub fn advance(frame_ms: F64) {
  // The clock only takes steps.
  claim never uses current.allow
  claim never uses current.choose

  if @is_paused { return }
  real_seconds = min(frame_ms, longest_frame_ms) / 1000.0
  var seconds = if @is_slow { slow_motion * real_seconds } else { real_seconds }
  var usual_steps = 0
  @spare_seconds += seconds
  while @spare_seconds >= step_seconds {
    @spare_seconds -= step_seconds
    usual_steps += 1
    step(is_extra: false)
  }

  if edit @rush is some(under_way) {
    extra_steps = under_way.extra_steps(frame_ms, usual_steps)
    is_over = under_way.is_over()
    for _ in 0..extra_steps { step(is_extra: true) }
    seconds += F64(extra_steps) * step_seconds

    // This is none, unless the flight has outlasted the forecast.
    if is_over { @rush = Hurry.of(current.race) }
  }

  sound.rumble(current.flight.engine.throttle / 100.0)
  center = current.flight.world.booster.part(Vector {})
  @view = @view.following(center, seconds, is_dragged: pointer.is_dragging)
}

fn step(is_extra: Bool) {
  before = current.flight.plan.phase
  current.step()
  event = event_of(before, current.flight)
  @log.record(current.flight, event)
  @history.record(current.race)

  // A hurry for the ghost would otherwise sweep away the booster's confetti and its remark.
  if not is_extra {
    @unhurried_seconds += step_seconds
    @air.step(current.flight)
  }

  if event is some(news) { announce(news) }
  if current.flight.world.has_wet_foot() { say(remarks.on_wet_foot) }
  for stunt in Stunt.all {
    if stunt.is_done(current.flight, @log, event) { trophies.award(stunt) }
  }
}

fn announce(event: Event) {
  say(remarks.on_event(event))
  if event == :landed {
    @air.confetti(current.flight.world.barge.pose.position)
    sound.fanfare()
  }
}

fn say(text: Str) { @last_remark = Remark { text, made_at: @unhurried_seconds } }

fn allow(deed: Move) {
  proved require deed is not :step

  if hurry.is_called_off_by(deed, current.race) { @rush = none }
  current.allow(deed)
}

fn choose(choice: Turn) {
  proved require choice is not :both(_)

  current.choose(choice)
  if @rush is some(under_way) { @rush = under_way.replanned(current.race) }
}

pub fn land_now() {
  // The press itself does nothing to the flight, and a second one does nothing at all.
  claim identical(current.race, old current.race) and @is_slow == old @is_slow
  claim if (old @rush) is not none
      or current.race.is_down()
      or current.race.booster.world.tether is not none {
    identical(@rush, old @rush) and @is_paused == old @is_paused
  } else {
    not @is_paused and @rush is not none
  }

  if not @can_land_now or @rush is not none { return }
  @is_paused = false
  @rush = Hurry.of(current.race)
}

// Touching a paused booster sets it going, so that the touch is seen to do something.
pub fn pester(deed: Mischief) {
  if deed is not :let_go { @is_paused = false }
  match deed {
    :poke(_, _) if not current.flight.world.is_in_reach() => say(remarks.on_miss)
    :poke(point, _) => {
      @air.sparks(current.flight.world.booster.pose.to_world(point))
      sound.tink()
    }
    :hang(some(leg)) if current.flight.world.weighted_leg() != leg => {
      say(remarks.on_weight)
      sound.clunk()
    }
    else => {}
  }

  @untried.retain(kind => kind != deed.kind())
  allow(:pester(deed))
}

pub action tug(toward: Side) {
  restart if running

  // There's one elastic, and a pointer that has it keeps it.
  if pointer.is_dragging { return }
  pester(mischief.tug(toward, current.flight.world.booster.pose.position))
  elastic = current.flight.world.tether
  end = current.flight.world.sea.seconds + 1.5
  await until current.flight.world.sea.seconds >= end

  // If the pointer has taken hold since, the elastic is no longer this tug's to drop.
  if current.flight.world.tether == elastic { pester(:let_go) }
}

pub fn launch() {
  if current.flight.plan.phase != :landed { return }
  @is_paused = false
  allow(:launch)
}

pub fn fit_baffles(baffles: Baffles) {
  if remarks.on_baffles(current.flight.world.tank.baffles, baffles) is some(text) { say(text) }
  allow(:fit_baffles(baffles))
}

pub fn toggle_ghost() {
  choose(:toggle_ghost)
  @history.forget_ghost()
}

pub fn fit_ghost(baffles: Baffles) { choose(:fit_ghost(baffles)) }
pub fn set_weather(weather: Weather) { allow(:set_weather(weather)) }
pub fn toggle_pause() { @is_paused = not @is_paused }
pub fn toggle_slow() { @is_slow = not @is_slow }
