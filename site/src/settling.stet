// What baffles are worth, found by flying the same poke with each tank while the page is built.
import ./body { steps_per_second }
import ./flight { Flight }
import ./mischief
import ./tank { Baffles, max_baffles }

// The seconds from a poke on the nose until the landing begins, by the number of baffles.
pub const seconds_to_settle = List.filled_by(max_baffles + 1, baffles => fly(baffles))

fn fly(baffles: Baffles) -> F64 {
  var flight = Flight(baffles, :rolling), steps = 0
  mischief.nose_poke(:right).inflict_on(edit flight)
  while flight.plan.phase == :hovering {
    flight.step()
    steps += 1
  }

  F64(steps) / F64(steps_per_second)
}
