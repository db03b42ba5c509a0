// The card that appears once the booster is down.
import icons { Icon }
import ../current
import ../toy/player
import ../toy/records
import ../words

pub view LandingCard() {
  if current.flight.plan.phase == :landed {
    <div class="landing">
      <hgroup>
        <h2>"Touchdown!"</h2>
        if current.flight.world.tank.baffles == 0 { <p>"Now try it with baffles."</p> }
      </hgroup>
      <dl>
        <div><dt>"In the air"</dt><dd>{words.time_of(records.logbook.steps)}</dd></div>
        <div><dt>"Steepest lean"</dt><dd>"{records.logbook.steepest_lean.to_fixed(0)}°"</dd></div>
        <div><dt>"Landings spoiled"</dt><dd>"{records.logbook.wave_offs}"</dd></div>
      </dl>
      <button class="primary" on.click={player.launch()}>
        <Icon name={icons.rocket}/>"Launch again"
      </button>
    </div>
  }
}
