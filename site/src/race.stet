// The booster, and the ghost that may be flying beside it with a tank of its own.
import ./flight { Flight }
import ./moves { Move }
import ./tank { Baffles, max_baffles }

pub data Ghost { flight: Flight }

// All that can happen to a race. A move reaches both, and the rest are the player's choices.
pub type Turn = both(Move) | toggle_ghost | fit_ghost(Baffles)

pub type Race { pub readonly booster: Flight, pub readonly ghost: Ghost? = none }
  // The race is fair: with the same baffles, the ghost is exactly where the booster is.
  claim if @ghost is some(ghost) and ghost.baffles() == @booster.world.tank.baffles {
    identical(ghost.flight, @booster)
  }
  // The two share the sea and the barge, one knob pulls both, and the weight is on the same leg.
  claim if @ghost is some(ghost) {
    identical(ghost.flight.world.sea, @booster.world.sea)
      and identical(ghost.flight.world.barge, @booster.world.barge)
      and identical(ghost.flight.world.tether, @booster.world.tether)
      and ghost.flight.world.weighted_leg() == @booster.world.weighted_leg()
  }

pub fn Race.new(booster: Flight) -> Race {
  claim identical(result.booster, booster) and result.ghost is none

  Race { booster }
}

pub fn Race.play(edit self, turn: Turn) {
  claim never panics

  // The ghost never changes the booster's flight.
  claim if turn is :both(move) {
    identical(@booster, moves.after(old @booster, move))
  } else {
    identical(@booster, old @booster)
  }

  match turn {
    :both(move) => {
      booster = moves.after(@booster, move)
      self = Race { booster, ghost: @ghost.map(ghost => ghost.after(move, @booster, booster)) }
    }
    :toggle_ghost => {
      baffles = if @booster.world.tank.baffles == 0 { max_baffles } else { 0 }
      @ghost = if @ghost is none { Ghost(@booster, baffles) } else { none }
    }
    :fit_ghost(baffles) => if @ghost is some(ghost) and ghost.baffles() != baffles {
      @ghost = Ghost(@booster, baffles)
    }
  }
}

// A ghost starts as a copy of the booster, in all but its baffles.
fn Ghost.new(booster: Flight, baffles: Baffles) -> Ghost {
  Ghost { flight: moves.after(booster, :fit_baffles(baffles)) }
}

pub fn Ghost.baffles(self) -> Baffles { @flight.world.tank.baffles }

// The move has taken the booster from `before` to `now`.
fn Ghost.after(self, move: Move, before: Flight, now: Flight) -> Ghost {
  match move {
    :fit_baffles(baffles) if baffles == before.world.tank.baffles => self
    :fit_baffles(_) | :launch => Ghost(now, @baffles())
    :step | :pester(_) | :set_weather(_) => Ghost { flight: moves.after(@flight, move) }
  }
}
