// What the autopilot has to say for itself.
import ./logbook { Event }
import ./tank { Baffles }

// A remark stays up for this many seconds.
const remark_seconds = 1.8

// `made_at` is by a clock that goes with the steps, so a remark waits while the toy is paused.
pub data Remark { text: Text, made_at: F64 }

pub fn Remark.is_fresh(self, now: F64) -> Bool { now - @made_at < remark_seconds }

pub table on_event(event: Event) -> Str {
  :launched         => "Up we go!"
  :knocked_off_deck => "Not today!"
  :cleared_to_land  => "Easy does it."
  :waved_off        => "Going around!"
  :landed           => "Still upright."
}

pub const on_weight = "Oof."
pub const on_wet_foot = "Cold! Cold!"
pub const on_miss = "Can’t reach me!"

pub fn on_baffles(before: Baffles, after: Baffles) -> Str? {
  if after > before { "Ahh, better." } else if after < before { "I needed those!" } else { none }
}

expect [on_baffles(0, 2), on_baffles(2, 2), on_baffles(2, 1)]
  == [some("Ahh, better."), none, some("I needed those!")]
