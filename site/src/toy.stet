// The page's state, and the clock that moves it.
import ./body { step_seconds }
import ./booster { Side }
import ./camera
import ./effects { Effects }
import ./flight { Flight }
import ./logbook { Event, Logbook, event_of }
import ./mischief { Kind, Mischief }
import ./remarks { Remark }
import ./sea { Weather }
import ./sound
import ./stunts { Stunt }
import ./tank { Baffles }
import ./trace { Trace }
import ./trophies
import ./vector { Vector }

const slow_motion = 0.3

pub var flight = first_flight()
pub var history = Trace()
pub var log = Logbook {}
pub var air = Effects()
var last_remark: Remark? = none
pub var frame = camera.home
pub var untried: List<Kind> = [:poke, :drag, :weight]
pub var is_paused = Window.matches_media("(prefers-reduced-motion: reduce)")
pub var is_slow = false

// The time that has passed since the last whole step.
pub var spare_seconds = 0.0

pub live remark: Text? = match @last_remark {
  some(last) if last.is_fresh(@flight.world.sea.seconds) => last.text
  else => none
}

// The page opens on a booster that's just been poked, so that there's a fight to watch.
fn first_flight() -> Flight {
  var first = Flight(0, :rolling)
  mischief.nose_poke(:right).inflict_on(edit first)
  first
}

pub fn advance(real_seconds: F64) {
  if @is_paused { return }
  seconds = if @is_slow { slow_motion * real_seconds } else { real_seconds }
  @spare_seconds += seconds
  while @spare_seconds >= step_seconds {
    @spare_seconds -= step_seconds
    step()
  }

  sound.rumble(@flight.engine.throttle / 100.0)
  @frame = @frame.following(@flight.world.booster.part(Vector {}), seconds)
}

fn step() {
  before = @flight.plan.phase
  @flight.step()
  event = event_of(before, @flight)
  @log.record(@flight, event)
  @history.record(@flight)
  @air.step(@flight)
  if event is some(news) { announce(news) }
  if @flight.world.has_wet_foot() { say(remarks.on_wet_foot) }
  for stunt in Stunt.all {
    if stunt.is_done(@flight, @log, event) { trophies.award(stunt) }
  }
}

fn announce(event: Event) {
  say(remarks.on_event(event))
  if event == :landed {
    @air.confetti(@flight.world.barge.pose.position)
    sound.fanfare()
  }
}

fn say(text: Str) {
  @last_remark = Remark { text, made_at: @flight.world.sea.seconds }
}

// Touching a paused booster sets it going, so that the touch is seen to do something.
pub fn pester(deed: Mischief) {
  if deed is not :let_go { @is_paused = false }
  match deed {
    :poke(_, _) if not @flight.world.is_in_reach() => say(remarks.on_miss)
    :poke(point, _) => {
      @air.sparks(@flight.world.booster.pose.to_world(point))
      sound.tink()
    }
    :hang(some(leg)) if @flight.world.weighted_leg() != leg => {
      say(remarks.on_weight)
      sound.clunk()
    }
    else => {}
  }

  @untried.retain(kind => kind != deed.kind())
  deed.inflict_on(edit @flight)
}

pub action tug(toward: Side) {
  restart if running

  pester(mischief.tug(toward, @flight.world.booster.pose.position))
  elastic = @flight.world.tether
  end = @flight.world.sea.seconds + 1.5
  await until @flight.world.sea.seconds >= end

  // If the pointer has taken hold since, the elastic is no longer this tug's to drop.
  if @flight.world.tether == elastic { pester(:let_go) }
}

pub fn launch() {
  if @flight.plan.phase != :landed { return }
  @is_paused = false
  @flight.ask_for_launch()
}

pub fn fit_baffles(baffles: Baffles) {
  if remarks.on_baffles(@flight.world.tank.baffles, baffles) is some(text) { say(text) }
  @flight.fit_baffles(baffles)
}

pub fn set_weather(weather: Weather) { @flight.set_weather(weather) }
pub fn toggle_pause() { @is_paused = not @is_paused }
pub fn toggle_slow() { @is_slow = not @is_slow }
