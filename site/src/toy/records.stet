// What's kept of past steps: the logbook for the card and the stunts, and the trace for the chart.
import ../current
import ../logbook { Event, Logbook }
import ../trace { Trace }

pub var logbook = Logbook {}
pub var trace = Trace()

internal fn add_step(event: Event?) {
  @logbook.record(current.flight, event)
  @trace.record(current.race)
}

internal fn forget_ghost() { @trace.forget_ghost() }
