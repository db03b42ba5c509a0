// A toy rocket that the player pesters while its autopilot tries to land it.
import widgets/toasts
import widgets/tooltips
import ./keys
import ./panel/controls { Dock, Toolbar }
import ./panel/landing_card { LandingCard }
import ./panel/help { Help }
import ./panel/instruments { Autopilot, EngineGauges }
import ./panel/stunt_list { StuntList }
import ./stage { Stage }

view Page() {
  <main class="toy dark" on.keydown={keys.press(event)}>
    <div class="scene">
      <Stage/>
      <header>
        <h1>"The Booster " <span>"That Won’t Tip"</span></h1>
        <p>"You pester. It flies."</p>
      </header>
      <Toolbar/>
      <LandingCard/>
    </div>
    <Dock/>
    <aside>
      <Autopilot/>
      <EngineGauges/>
      <StuntList/>
    </aside>
    <Help/>
    <toasts.ToastList/>
    <tooltips.Tooltips/>
  </main>
}
