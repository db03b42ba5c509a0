// The booster, and the ghost that may be flying beside it with a tank of its own.
import ./flight { Flight }
import ./moves { Move, ends_calmly }
import ./score { Score, Verdict }
import ./sea { Weather }
import ./tank { Baffles, Tank, max_baffles }
import ./world { World }

pub data Ghost { flight: Flight, score: Score = Score {} }

// All that can happen to a race. A move reaches both, and the rest are the player's choices.
pub type Turn = both(Move) | toggle_ghost | fit_ghost(Baffles)

pub type Race { pub readonly booster: Flight, pub readonly ghost: Ghost? = none }
  // The race is fair: with the same baffles, the two never part, and nor do their stopwatches.
  claim if @ghost is some(ghost) and ghost.baffles() == @booster.world.tank.baffles {
    identical(ghost.flight, @booster) and ghost.score.ghost_steps == ghost.score.booster_steps
  }
  // The two share the sea and the barge, one knob pulls both, and the weight is on the same leg.
  claim if @ghost is some(ghost) {
    identical(ghost.flight.world.sea, @booster.world.sea)
      and identical(ghost.flight.world.barge, @booster.world.barge)
      and identical(ghost.flight.world.tether, @booster.world.tether)
      and ghost.flight.world.weighted_leg() == @booster.world.weighted_leg()
  }
  // The stopwatches stay at zero while the elastic is on.
  claim if @ghost is some(ghost) and @booster.world.tether is not none { ghost.score == Score {} }

pub fn Race.new(booster: Flight) -> Race {
  claim identical(result.booster, booster) and result.ghost is none

  Race { booster }
}

pub fn Race.play(edit self, turn: Turn) {
  // The exception is for a stopwatch that overflows, which takes 19 million years.
  claim never panics except [Score.timing]

  // The ghost never changes the booster's flight.
  claim if turn is :both(move) {
    identical(@booster, moves.after(old @booster, move))
  } else {
    identical(@booster, old @booster)
  }

  claim (@ghost is none) == (((old @ghost) is none) != (turn is :toggle_ghost))

  // The ghost starts as a copy. From then on it changes only by the same steps and deeds as the
  // booster, so all that's proved of those is true of it too.
  claim if @ghost is some(ghost) {
    if starting_baffles(old self, turn) is some(baffles) {
      identical(ghost.flight, moves.after(@booster, :fit_baffles(baffles)))
        and ghost.score == Score {}
    } else if turn is :both(move) and move is not :fit_baffles(_) {
      (old @ghost) is some(was) and identical(ghost.flight, moves.after(was.flight, move))
    } else {
      identical(@ghost, old @ghost)
    }
  }

  // A stopwatch counts the steps with its own engine lit, since the booster was last pestered.
  claim if @ghost is some(ghost) and (old @ghost) is some(was) {
    if starting_baffles(old self, turn) is not none
        or turn is :both(:pester(:poke(_, _)))
        or @booster.world.weighted_leg() != old @booster.world.weighted_leg()
        or @booster.world.tether is not none {
      ghost.score == Score {}
    } else {
      ghost.score.booster_steps == was.score.booster_steps + lit_steps(turn, @booster)
        and ghost.score.ghost_steps == was.score.ghost_steps + lit_steps(turn, ghost.flight)
    }
  }

  match turn {
    :both(move) => {
      booster = moves.after(@booster, move)
      self = Race { booster, ghost: @ghost.map(ghost => ghost.after(move, @booster, booster)) }
    }
    :toggle_ghost => {
      baffles = if @booster.world.tank.baffles == 0 { max_baffles } else { 0 }
      @ghost = if @ghost is none { Ghost(@booster, baffles) } else { none }
    }
    :fit_ghost(baffles) => if @ghost is some(ghost) and ghost.baffles() != baffles {
      @ghost = Ghost(@booster, baffles)
    }
  }
}

// The baffles with which this turn starts the ghost afresh, if it does.
spec fn starting_baffles(race: Race, turn: Turn) -> Baffles? {
  own = race.booster.world.tank.baffles
  ghost = race.ghost else return if own == 0 { 3 } else { 0 }
  match turn {
    :fit_ghost(baffles) if baffles != ghost.flight.world.tank.baffles => baffles
    :both(:fit_baffles(baffles)) if baffles != own => ghost.flight.world.tank.baffles
    :both(:launch) => ghost.flight.world.tank.baffles
    else => none
  }
}

spec fn lit_steps(turn: Turn, flight: Flight) -> Int {
  if turn is :both(:step) and flight.engine.is_lit { 1 } else { 0 }
}

pub fn Race.verdict(self) -> Verdict? {
  claim if @ghost is some(ghost) and not @booster.engine.is_lit and not ghost.flight.engine.is_lit {
    result == ghost.score.verdict()
  } else {
    result is none
  }

  ghost = try @ghost
  if @is_down() { ghost.score.verdict() } else { none }
}

// Whether every engine is off.
pub fn Race.is_down(self) -> Bool {
  not @booster.engine.is_lit and not (@ghost is some(ghost) and ghost.flight.engine.is_lit)
}

pub fn Race.is_coming_down(self) -> Bool {
  @booster.plan.phase == :landing or @ghost?.flight.plan.phase == :landing
}

// A ghost starts as a copy of the booster, in all but its baffles.
fn Ghost.new(booster: Flight, baffles: Baffles) -> Ghost {
  spec tank = Tank { ..booster.world.tank, baffles }
  claim identical(result.flight.world, World { ..booster.world, tank })
  claim identical(result.flight.plan, booster.plan)
  claim identical(result.flight.engine, booster.engine)

  Ghost { flight: moves.after(booster, :fit_baffles(baffles)) }
}

pub fn Ghost.baffles(self) -> Baffles { @flight.world.tank.baffles }

// The move has taken the booster from `before` to `now`.
fn Ghost.after(self, move: Move, before: Flight, now: Flight) -> Ghost {
  flight = moves.after(@flight, move)
  match move {
    :fit_baffles(baffles) if baffles == before.world.tank.baffles => self
    :fit_baffles(_) | :launch => Ghost(now, @baffles())
    :pester(:hang(leg)) if leg == before.world.weighted_leg() => Ghost { flight, score: @score }
    :pester(:poke(_, _) | :pull(_, _) | :hang(_)) => Ghost { flight, score: Score {} }
    :step if now.world.tether is none => Ghost { flight, score: @score.timing(now, flight) }
    :step | :pester(:let_go) | :set_weather(_) => Ghost { flight, score: @score }
  }
}

pub fn after(race: Race, turn: Turn) -> Race {
  var next = race
  next.play(turn)
  next
}

spec fn race_after(start: Race, turns: [Turn]) -> Race {
  last = turns.last() else return start
  after(race_after(start, turns[..turns.size - 1]), last)
}

// Whether the run comes to its end, as any does that's too short to overflow a stopwatch.
spec fn is_playable(start: Race, turns: [Turn]) -> Bool {
  last = turns.last() else return true
  is_playable(start, turns[..turns.size - 1])
    and after(race_after(start, turns[..turns.size - 1]), last) returns _
}

// The booster's sway at the end of each step.
spec fn booster_sways(start: Race, turns: [Turn]) -> [F64] {
  last = turns.last() else return []
  earlier = booster_sways(start, turns[..turns.size - 1])
  if last is not :both(:step) { return earlier }
  earlier + [race_after(start, turns).booster.world.sway()]
}

// The same for the ghost, whose past up to its latest start is the booster's.
spec fn ghost_sways(start: Race, turns: [Turn]) -> [F64] {
  last = turns.last() else return []
  ghost = race_after(start, turns).ghost else return []
  if starting_baffles(race_after(start, turns[..turns.size - 1]), last) is not none {
    return booster_sways(start, turns)
  }

  earlier = ghost_sways(start, turns[..turns.size - 1])
  if last is :both(:step) { earlier + [ghost.flight.world.sway()] } else { earlier }
}

// Whatever the player does, the ghost begins a landing of its own only at a step, and only if that
// step and the 239 before it all had small sway. Otherwise it's a fresh copy of a landing booster.
pub proof fn ghost_lands_only_after_calm(baffles: Baffles, weather: Weather, turns: [Turn]) {
  spec start = Race(Flight(baffles, weather))

  require turns.size > 0 and is_playable(start, turns)

  spec before = race_after(start, turns[..turns.size - 1])
  spec now = race_after(start, turns)

  require not (before.ghost is some(was) and was.flight.plan.phase == :landing)
  require now.ghost is some(ghost) and ghost.flight.plan.phase == :landing

  claim if starting_baffles(before, turns[turns.size - 1]) is none {
    turns[turns.size - 1] is :both(:step) and ends_calmly(ghost_sways(start, turns), 240)
  } else {
    now.booster.plan.phase == :landing
  }

  counts_are_honest(start, turns[..turns.size - 1])
}

proof fn counts_are_honest(start: Race, turns: [Turn]) {
  require start.booster.plan.calm_steps == 0 and start.ghost is none and is_playable(start, turns)

  spec race = race_after(start, turns)
  claim if race.booster.plan.phase == :hovering {
    ends_calmly(booster_sways(start, turns), race.booster.plan.calm_steps)
  }

  claim if race.ghost is some(ghost) and ghost.flight.plan.phase == :hovering {
    ends_calmly(ghost_sways(start, turns), ghost.flight.plan.calm_steps)
  }

  if turns.size > 0 { counts_are_honest(start, turns[..turns.size - 1]) }
}
