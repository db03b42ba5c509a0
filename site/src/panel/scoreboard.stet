// The race's part of the panel: its two buttons, the scoreboard and the ghost's baffles.
import ../current
import ../flight { Flight }
import ../words
import ./controls { GhostBaffles, GhostButton, LandNowButton }

pub view GhostRace() {
  <section id="race" aria-label="Race">
    <GhostButton/>
    <LandNowButton/>
    if current.race.ghost is some(ghost) {
      <div id="scoreboard" role="group" aria-label="Scoreboard">
        <Racer
          id="booster"
          name="Booster"
          flight={current.flight}
          steps={ghost.score.booster_steps}
        />
        <Racer id="ghost" name="Ghost" flight={ghost.flight} steps={ghost.score.ghost_steps}/>
        <p id="verdict" role="status">
          if current.race.verdict() is some(verdict) { {words.verdict_of(verdict)} }
        </p>
      </div>
      <GhostBaffles chosen={ghost.baffles()}/>
    } else {
      <p class="invitation">"Race a copy with a different tank."</p>
    }
  </section>
}

view Racer(id: Literal, name: Str, flight: Flight, steps: Size) {
  <p id={id} class="racer">
    <b>{name}</b>
    <span>{flight.world.tank.baffles.with_noun("baffle", "baffles")}</span>
    <span class="phase">{flight.plan.phase.name}</span>
    <span class="stopwatch">{words.time_of(steps)}</span>
  </p>
}
