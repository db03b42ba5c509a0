// A toy rocket that the player pesters while its autopilot tries to land it.
import widgets/toasts
import widgets/tooltips
import ./current
import ./flight { Flight }
import ./keys
import ./panel/controls { Dock, Toolbar }
import ./panel/landing_card { LandingCard }
import ./panel/help { Help }
import ./panel/instruments { Autopilot, EngineGauges }
import ./panel/scoreboard { GhostRace }
import ./panel/stunt_list { StuntList }
import ./pointer
import ./race { Race }
import ./stage { Stage }
import ./toy/clock
import ./toy/land_now
import ./toy/player

// The page never starts a second flight or race, and only its clock takes steps.
claim never uses Flight.new except [current.opening]
claim never uses Race.new except [current.opening]
claim never uses current.step except [clock.advance]

// No deed or choice gets past a hurry unseen. A drag that's aimed again has already called it off.
claim never uses current.allow except [player.allow, pointer.follow_view]
claim never uses current.choose except [player.choose]

// Only the clock runs a hurry, only a deed calls it off, and only a choice has it planned again.
claim never uses land_now.extra_steps except [clock.advance]
claim never uses land_now.end_if_over except [clock.advance]
claim never uses land_now.call_off_for except [player.allow]
claim never uses land_now.plan_again except [player.choose]

view Page() {
  <main class="toy dark" on.keydown={keys.press(event)}>
    <div class="scene">
      <Stage/>
      <header>
        <h1>"The Booster " <span>"That Won’t Tip"</span></h1>
        <p>"You pester. It flies."</p>
      </header>
      <Toolbar/>
      <LandingCard/>
    </div>
    <Dock/>
    <aside>
      <GhostRace/>
      <Autopilot/>
      <EngineGauges/>
      <StuntList/>
    </aside>
    <Help/>
    <toasts.ToastList/>
    <tooltips.Tooltips/>
  </main>
}
