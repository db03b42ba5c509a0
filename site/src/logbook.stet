// The story of one flight, from the engine's lighting to its shutting down.
import ./body { steps_per_second }
import ./flight { Flight }
import ./plan { Phase }

pub type Event = launched | knocked_off_deck | cleared_to_land | waved_off | landed

// What has happened in the step that took the flight out of the phase `before`.
pub fn event_of(before: Phase, flight: Flight) -> Event? {
  match (before, flight.plan.phase) {
    (:landed, :hovering) => if flight.world.is_standing() { :launched } else { :knocked_off_deck }
    (:hovering, :landing) => :cleared_to_land
    (:landing, :hovering) => :waved_off
    (:landing, :landed) => :landed
    else => none
  }
}

pub data Logbook { steps: Int = 0, steepest_lean: F64 = 0.0, wave_offs: Int = 0 }

// Call this after each step. A finished flight's figures stay until the next one begins.
pub fn Logbook.record(edit self, flight: Flight, event: Event?) {
  if event is some(:launched | :knocked_off_deck) { self = Logbook {} }
  if not flight.engine.is_lit { return }
  @steps += 1
  @steepest_lean = max(@steepest_lean, flight.world.booster.pose.angle.abs().to_degrees())
  if event == :waved_off { @wave_offs += 1 }
}

pub fn Logbook.seconds(self) -> F64 { F64(@steps) / F64(steps_per_second) }
