// The race's two stopwatches, and who has won by them.
import ./body { steps_per_second }
import ./flight { Flight }

// Each is a count of the steps in which that one's engine was lit.
pub data Score { booster_steps: Size = 0, ghost_steps: Size = 0 }

pub type Verdict = booster_wins(tenths: Int) | ghost_wins(tenths: Int) | dead_heat

// The score once both have taken a step, and become these.
pub fn Score.timing(self, booster: Flight, ghost: Flight) -> Score {
  var next = self
  if booster.engine.is_lit { next.booster_steps += 1 }
  if ghost.engine.is_lit { next.ghost_steps += 1 }
  next
}

// What a stopwatch reads, in tenths of a second.
pub fn tenths_in(steps: Size) -> Int {
  // A tenth is twelve steps, and this is the nearest.
  claim -6 <= steps - 12 * result < 6

  (10 * Int(steps) + steps_per_second / 2) / steps_per_second
}

// It goes by the readings and not the steps, so that it agrees with what the player sees.
pub fn Score.verdict(self) -> Verdict? {
  spec lead = tenths_in(@booster_steps) - tenths_in(@ghost_steps)
  claim match result {
    none => tenths_in(@booster_steps) == 0 and tenths_in(@ghost_steps) == 0
    some(:dead_heat) => lead == 0 and tenths_in(@booster_steps) > 0
    some(:ghost_wins(tenths)) => tenths == lead and tenths > 0
    some(:booster_wins(tenths)) => tenths == -lead and tenths > 0
  }

  // Nobody wins whose engine burned as long as the other's.
  claim if result is some(:ghost_wins(_)) { @ghost_steps < @booster_steps }
  claim if result is some(:booster_wins(_)) { @booster_steps < @ghost_steps }

  (booster, ghost) = (tenths_in(@booster_steps), tenths_in(@ghost_steps))
  if ghost < booster { return :ghost_wins(booster - ghost) }
  if booster < ghost { return :booster_wins(ghost - booster) }
  if booster == 0 { none } else { :dead_heat }
}

expect Score { booster_steps: 5, ghost_steps: 0 }.verdict() is none
expect Score { booster_steps: 6, ghost_steps: 5 }.verdict() == :ghost_wins(1)
expect Score { booster_steps: 17, ghost_steps: 6 }.verdict() == :dead_heat
expect Score { booster_steps: 17, ghost_steps: 30 }.verdict() == :booster_wins(2)
