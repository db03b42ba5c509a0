// The race that the page shows. Only this file can change it, so keep it to `step`, `allow` and
// `choose`.
import ./flight { Flight }
import ./mischief
import ./moves { Move }
import ./race { Race, Turn }

pub var race = opening()

// The booster's flight, which all but the ghost's own parts of the page go by.
pub live flight = @race.booster

// The page opens on a booster that's just been poked, so that there's a fight to watch.
fn opening() -> Race {
  Race(moves.after(Flight(0, :rolling), :pester(mischief.nose_poke(:right))))
}

pub fn step() {
  claim identical(@race, race.after(old @race, :both(:step)))
  claim identical(@race.booster, moves.after(old @race.booster, :step))

  @race.play(:both(:step))
}

// Lets the player do something to the booster, and so to the ghost.
pub fn allow(deed: Move) {
  proved require deed is not :step
  claim identical(@race, race.after(old @race, :both(deed)))
  claim identical(@race.booster, moves.after(old @race.booster, deed))

  @race.play(:both(deed))
}

// Lets the player turn the ghost on or off, or choose its baffles.
pub fn choose(choice: Turn) {
  proved require choice is not :both(_)
  claim identical(@race, race.after(old @race, choice))
  claim identical(@race.booster, old @race.booster)

  @race.play(choice)
}
