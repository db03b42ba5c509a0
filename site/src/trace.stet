// The last few seconds of the swivel and the slosh, for the chart.
import ./body { steps_per_second }
import ./engine { max_swivel }
import ./flight { Flight }
import ./race { Race }
import ./tank { slosh_room }

pub const seconds_kept = 6
const steps_per_sample = 6
pub const samples_kept = seconds_kept * steps_per_second / steps_per_sample

// Each runs from -1 at its left limit to 1 at its right.
pub data Sample { swivel: F64, slosh: F64, ghost_slosh: F64? }

pub type Trace { samples: List<Sample> = [], steps_waited: Int = 0 }
  claim @samples.size <= samples_kept

pub fn Trace.new() -> Trace { Trace {} }

// Call this after each step.
pub fn Trace.record(edit self, race: Race) {
  @steps_waited = (@steps_waited + 1) % steps_per_sample
  if @steps_waited != 0 { return }
  if @samples.size == samples_kept { _ = @samples.remove(0) }
  @samples.push(Sample {
    swivel: race.booster.engine.swivel / max_swivel,
    slosh: slosh_of(race.booster),
    ghost_slosh: race.ghost.map(ghost => slosh_of(ghost.flight)),
  })
}

fn slosh_of(flight: Flight) -> F64 { (flight.world.slosh().offset / slosh_room).clamp(-1.0, 1.0) }

// Call this when the ghost goes, so that the next one doesn't inherit its line.
pub fn Trace.forget_ghost(edit self) {
  for edit sample in @samples { sample.ghost_slosh = none }
}

// The points of an SVG line, with the newest at x = `samples_kept`. Right is up, as far as y = -20.
pub fn Trace.line(self, value_of: fn(Sample) -> F64?) -> Text {
  var points = List<Text>()
  for index, sample in @samples {
    value = value_of(sample) else continue
    x = samples_kept - @samples.size + index + 1
    points.push("{x},{(-20.0 * value).to_fixed(1)}")
  }

  points.join(" ")
}
