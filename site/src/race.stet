// The booster, and the ghost that may be flying beside it with a tank of its own.
import ./flight { Flight }
import ./moves { Move }
import ./score { Score, Verdict }
import ./tank { Baffles, max_baffles }

pub data Ghost { flight: Flight, score: Score = Score {} }

// All that can happen to a race. A move reaches both, and the rest are the player's choices.
pub type Turn = both(Move) | toggle_ghost | fit_ghost(Baffles)

pub type Race { pub readonly booster: Flight, pub readonly ghost: Ghost? = none }
  // The race is fair: with the same baffles, the ghost is exactly on the booster, and level with
  // it.
  claim if @ghost is some(ghost) and ghost.baffles() == @booster.world.tank.baffles {
    identical(ghost.flight, @booster) and ghost.score.ghost_steps == ghost.score.booster_steps
  }
  // The two share the sea and the barge, one knob pulls both, and the weight is on the same leg.
  claim if @ghost is some(ghost) {
    identical(ghost.flight.world.sea, @booster.world.sea)
      and identical(ghost.flight.world.barge, @booster.world.barge)
      and identical(ghost.flight.world.tether, @booster.world.tether)
      and ghost.flight.world.weighted_leg() == @booster.world.weighted_leg()
  }
  // The stopwatches stay at zero while the elastic is on.
  claim if @ghost is some(ghost) and @booster.world.tether is not none { ghost.score == Score {} }

pub fn Race.new(booster: Flight) -> Race {
  claim identical(result.booster, booster) and result.ghost is none

  Race { booster }
}

pub fn Race.play(edit self, turn: Turn) {
  // The exception is for a stopwatch that overflows, which takes 19 million years.
  claim never panics except [Score.timing]

  // The ghost never changes the booster's flight.
  claim if turn is :both(move) {
    identical(@booster, moves.after(old @booster, move))
  } else {
    identical(@booster, old @booster)
  }

  claim (@ghost is none) == (((old @ghost) is none) != (turn is :toggle_ghost))

  // The ghost starts as a copy. From then on it changes only by the same steps and deeds as the
  // booster, so all that's proved of those is true of it too.
  claim if @ghost is some(ghost) {
    if starting_baffles(old self, turn) is some(baffles) {
      identical(ghost.flight, moves.after(@booster, :fit_baffles(baffles)))
        and ghost.score == Score {}
    } else if turn is :both(move) and move is not :fit_baffles(_) {
      (old @ghost) is some(was) and identical(ghost.flight, moves.after(was.flight, move))
    } else {
      identical(@ghost, old @ghost)
    }
  }

  // A stopwatch counts the steps with its own engine lit, since the booster was last pestered.
  claim if @ghost is some(ghost) and (old @ghost) is some(was) {
    if starting_baffles(old self, turn) is not none
        or turn is :both(:pester(:poke(_, _)))
        or @booster.world.weighted_leg() != old @booster.world.weighted_leg()
        or @booster.world.tether is not none {
      ghost.score == Score {}
    } else {
      ghost.score.booster_steps == was.score.booster_steps + lit_steps(turn, @booster)
        and ghost.score.ghost_steps == was.score.ghost_steps + lit_steps(turn, ghost.flight)
    }
  }

  match turn {
    :both(move) => {
      booster = moves.after(@booster, move)
      self = Race { booster, ghost: @ghost.map(ghost => ghost.after(move, @booster, booster)) }
    }
    :toggle_ghost => {
      baffles = if @booster.world.tank.baffles == 0 { max_baffles } else { 0 }
      @ghost = if @ghost is none { Ghost(@booster, baffles) } else { none }
    }
    :fit_ghost(baffles) => if @ghost is some(ghost) and ghost.baffles() != baffles {
      @ghost = Ghost(@booster, baffles)
    }
  }
}

// The baffles with which this turn starts the ghost afresh, if it does.
spec fn starting_baffles(race: Race, turn: Turn) -> Baffles? {
  own = race.booster.world.tank.baffles
  ghost = race.ghost else return if own == 0 { 3 } else { 0 }
  match turn {
    :fit_ghost(baffles) if baffles != ghost.flight.world.tank.baffles => baffles
    :both(:fit_baffles(baffles)) if baffles != own => ghost.flight.world.tank.baffles
    :both(:launch) => ghost.flight.world.tank.baffles
    else => none
  }
}

spec fn lit_steps(turn: Turn, flight: Flight) -> Int {
  if turn is :both(:step) and flight.engine.is_lit { 1 } else { 0 }
}

pub fn Race.verdict(self) -> Verdict? {
  claim if @ghost is some(ghost) and not @booster.engine.is_lit and not ghost.flight.engine.is_lit {
    result == ghost.score.verdict()
  } else {
    result is none
  }

  ghost = try @ghost
  if @booster.engine.is_lit or ghost.flight.engine.is_lit { none } else { ghost.score.verdict() }
}

// A ghost starts as a copy of the booster, in all but its baffles.
fn Ghost.new(booster: Flight, baffles: Baffles) -> Ghost {
  Ghost { flight: moves.after(booster, :fit_baffles(baffles)) }
}

pub fn Ghost.baffles(self) -> Baffles { @flight.world.tank.baffles }

// The move has taken the booster from `before` to `now`.
fn Ghost.after(self, move: Move, before: Flight, now: Flight) -> Ghost {
  flight = moves.after(@flight, move)
  match move {
    :fit_baffles(baffles) if baffles == before.world.tank.baffles => self
    :fit_baffles(_) | :launch => Ghost(now, @baffles())
    :pester(:hang(leg)) if leg == before.world.weighted_leg() => Ghost { flight, score: @score }
    :pester(:poke(_, _) | :pull(_, _) | :hang(_)) => Ghost { flight, score: Score {} }
    :step if now.world.tether is none => Ghost { flight, score: @score.timing(now, flight) }
    :step | :pester(:let_go) | :set_weather(_) => Ghost { flight, score: @score }
  }
}
