// Things for the player to try.
import ./flight { Flight }
import ./logbook { Event, Logbook }
import ./plan { calm_steps_needed }
import ./tank { max_baffles }

pub table Stunt | title: Str    | task: Str {
  go_around     | "Go around"   | "Spoil a landing"
  hot_foot      | "Hot foot"    | "Knock it off the deck"
  lopsided      | "Lopsided"    | "Land with the weight"
  dignified     | "Dignified"   | "Land with 3 baffles"
  stalemate     | "Stalemate"   | "Hold it aside till calm"
  keeled_over   | "Keeled over" | "Lean it past 60°"
  splashdown    | "Splashdown"  | "Get a foot wet"
  filibuster    | "Filibuster"  | "Keep it up a minute"
}

// Whether the step that has just been taken pulls off this stunt.
pub fn Stunt.is_done(self, flight: Flight, logbook: Logbook, event: Event?) -> Bool {
  match self {
    :go_around => event == :waved_off
    :hot_foot => event == :knocked_off_deck
    :lopsided => event == :landed and flight.world.weight is not none
    :dignified => event == :landed and flight.world.tank.baffles == max_baffles
    :stalemate => flight.world.tether is not none
      and flight.plan.phase == :hovering
      and flight.plan.calm_steps == calm_steps_needed
    :keeled_over => logbook.steepest_lean > 60.0
    :splashdown => flight.world.has_wet_foot()
    :filibuster => logbook.seconds() >= 60.0
  }
}
