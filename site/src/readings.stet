// All that the autopilot is told. It's a copy, so the autopilot has no way to touch the world.
import ./body { Body }
import ./booster
import ./world { World }

pub data Readings {
  booster: Body,
  deck: Body,
  sway: F64,
  is_left_foot_down: Bool,
  is_right_foot_down: Bool,
}

pub fn Readings.of(world: World) -> Readings {
  Readings {
    booster: world.booster,
    deck: world.barge,
    sway: world.sway(),
    is_left_foot_down: world.is_foot_down(:left),
    is_right_foot_down: world.is_foot_down(:right),
  }
}

// How far the feet of an upright booster would be above the middle of the deck.
pub fn Readings.altitude(self) -> F64 {
  @booster.pose.position.y - booster.leg_drop - @deck.pose.position.y
}

pub fn Readings.is_touching(self) -> Bool { @is_left_foot_down or @is_right_foot_down }
