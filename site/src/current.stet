// The flight that the page shows. Only this file can change it, so keep it to `step` and `allow`.
import ./flight { Flight }
import ./mischief
import ./moves { Move }

pub var flight = opening()

// The page opens on a booster that's just been poked, so that there's a fight to watch.
fn opening() -> Flight {
  moves.after(Flight(0, :rolling), :pester(mischief.nose_poke(:right)))
}

pub fn step() {
  claim identical(@flight, moves.after(old @flight, :step))

  Move.step.make(edit @flight)
}

// Lets the player do something to it.
pub fn allow(deed: Move) {
  proved require deed is not :step
  claim identical(@flight, moves.after(old @flight, deed))

  deed.make(edit @flight)
}
