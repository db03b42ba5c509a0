// The card that appears once the booster is down.
import icons { Icon }
import ../current
import ../toy
import ../words

pub view LandingCard() {
  if current.flight.plan.phase == :landed {
    <div class="landing">
      <hgroup>
        <h2>"Touchdown!"</h2>
        if current.flight.world.tank.baffles == 0 { <p>"Now try it with baffles."</p> }
      </hgroup>
      <dl>
        <div><dt>"In the air"</dt><dd>{words.time_of(toy.log.steps)}</dd></div>
        <div><dt>"Steepest lean"</dt><dd>"{toy.log.steepest_lean.to_fixed(0)}°"</dd></div>
        <div><dt>"Landings spoiled"</dt><dd>"{toy.log.wave_offs}"</dd></div>
      </dl>
      <button class="primary" on.click={toy.launch()}>
        <Icon name={icons.rocket}/>"Launch again"
      </button>
    </div>
  }
}
