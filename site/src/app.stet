import ./panel/instruments { Autopilot, EngineGauges }
import ./stage { Stage }

view Page() {
  <main class="toy dark">
    <div class="scene">
      <Stage/>
      <header>
        <h1>"The Booster " <span>"That Won’t Tip"</span></h1>
      </header>
    </div>
    <aside>
      <Autopilot/>
      <EngineGauges/>
    </aside>
  </main>
}
