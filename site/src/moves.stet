// All that can happen to a flight, and the landing rule for any run of it.
import ./flight { Flight, stepped }
import ./mischief { Mischief }
import ./sea { Weather }
import ./tank { Baffles }

// A step of the clock, or one of the player's deeds.
pub type Move = step | pester(Mischief) | fit_baffles(Baffles) | set_weather(Weather) | launch

pub fn Move.make(self, edit flight: Flight) {
  claim never panics
  claim if self is :step {
    identical(flight.world, stepped(old flight.world, old flight.engine))
  } else {
    identical(flight.plan, old flight.plan) and identical(flight.engine, old flight.engine)
  }

  claim if self is not (:step | :pester(:poke(_, _))) {
    identical(flight.world.booster, old flight.world.booster)
  }

  match self {
    :step => flight.step()
    :pester(deed) => deed.inflict_on(edit flight)
    :fit_baffles(baffles) => flight.fit_baffles(baffles)
    :set_weather(weather) => flight.set_weather(weather)
    :launch => flight.ask_for_launch()
  }
}

pub fn after(flight: Flight, move: Move) -> Flight {
  var next = flight
  move.make(edit next)
  next
}

spec fn flight_after(start: Flight, moves: [Move]) -> Flight {
  last = moves.last() else return start
  after(flight_after(start, moves[..moves.size - 1]), last)
}

// The world's sway at the end of each step.
spec fn sways(start: Flight, moves: [Move]) -> [F64] {
  last = moves.last() else return []
  earlier = sways(start, moves[..moves.size - 1])
  if last is :step { earlier + [flight_after(start, moves).world.sway()] } else { earlier }
}

pub spec fn ends_calmly(readings: [F64], count: Int) -> Bool {
  0 <= count <= readings.size
    and every i in readings.size - count..readings.size { readings[i] <= 0.35 }
}

// Whatever the player does, and whenever they do it, a landing begins only at a step, and only if
// that step and the 239 before it all had small sway.
pub proof fn lands_only_after_calm(baffles: Baffles, weather: Weather, moves: [Move]) {
  spec start = Flight(baffles, weather)

  require moves.size > 0
  require flight_after(start, moves[..moves.size - 1]).plan.phase != :landing
  require flight_after(start, moves).plan.phase == :landing

  claim moves[moves.size - 1] is :step
  claim ends_calmly(sways(start, moves), 240)

  count_is_honest(start, moves[..moves.size - 1])
}

proof fn count_is_honest(start: Flight, moves: [Move]) {
  require start.plan.calm_steps == 0

  spec plan = flight_after(start, moves).plan
  claim if plan.phase == :hovering { ends_calmly(sways(start, moves), plan.calm_steps) }

  if moves.size > 0 { count_is_honest(start, moves[..moves.size - 1]) }
}
