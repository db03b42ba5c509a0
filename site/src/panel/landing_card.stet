// The card that appears once the booster is down.
import icons { Icon }
import ../toy

pub view LandingCard() {
  if toy.flight.plan.phase == :landed {
    <div class="landing">
      <p><b>"Touchdown!"</b></p>
      <button class="primary" on.click={toy.launch()}>
        <Icon name={icons.rocket}/>"Launch again"
      </button>
    </div>
  }
}
