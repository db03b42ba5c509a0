import widgets/toasts
import widgets/tooltips
import ./panel/controls { Dock, Toolbar }
import ./panel/landing_card { LandingCard }
import ./panel/instruments { Autopilot, EngineGauges }
import ./panel/stunt_list { StuntList }
import ./stage { Stage }

view Page() {
  <main class="toy dark">
    <div class="scene">
      <Stage/>
      <header>
        <h1>"The Booster " <span>"That Won’t Tip"</span></h1>
      </header>
      <Toolbar/>
      <LandingCard/>
    </div>
    <Dock/>
    <aside>
      <Autopilot/>
      <EngineGauges/>
      <StuntList/>
    </aside>
    <toasts.ToastList/>
    <tooltips.Tooltips/>
  </main>
}
