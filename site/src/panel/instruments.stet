// The gauges, which show the autopilot's rules and limits as it works within them.
import ../booster { Side }
import ../current
import ../engine { max_swivel, max_throttle, min_throttle }
import ../plan { calm_steps_needed, small_sway }
import ../words
import ./chart { Chart }

// The sway's gauge is full at this many meters a second.
const sway_scale = 2.0

pub view Autopilot() {
  live status = words.status_of(current.flight.plan)
  live sway = current.flight.world.sway()
  live calm_steps = current.flight.plan.calm_steps

  <section aria-label="Autopilot">
    <h2 id="headline" role="status" data-phase={current.flight.plan.phase.name}>
      {@status.headline}
    </h2>
    <p class="detail">{@status.detail}</p>
    <Gauge
      id="sway"
      label="Sway"
      limits="small is up to {small_sway}"
      reading="{@sway.to_fixed(2)} m/s"
      end={min(@sway / sway_scale, 1.0)}
      mark={small_sway / sway_scale}
      tone={
        if not current.flight.engine.is_lit {
          :plain
        } else if @sway <= small_sway {
          :good
        } else {
          :alarm
        }
      }
    />
    <Gauge
      id="calm"
      label="Calm steps"
      limits="in a row"
      reading="{@calm_steps} of {calm_steps_needed}"
      end={F64(@calm_steps) / F64(calm_steps_needed)}
      tone={:good}
    />
    <ul class="feet">
      for side in Side.all {
        is_down = current.flight.world.is_foot_down(side)
        <li class.down={is_down}>"{side.label} foot {if is_down { "on deck" } else { "up" }}"</li>
      }
    </ul>
  </section>
}

pub view EngineGauges() {
  live motor = current.flight.engine

  <section aria-label="Engine">
    <Gauge
      id="swivel"
      label="Swivel"
      limits="up to {max_swivel}° each way"
      reading={words.swivel_of(@motor)}
      start={0.5}
      end={0.5 + @motor.swivel / (2.0 * max_swivel)}
      mark={0.5}
      tone={if @motor.is_pinned() { :alarm } else { :plain }}
    />
    <Gauge
      id="thrust"
      label="Thrust"
      limits="{min_throttle}% to {max_throttle}% when lit"
      reading={words.thrust_of(@motor)}
      end={@motor.throttle / max_throttle}
      mark={min_throttle / max_throttle}
      tone={if @motor.throttle == max_throttle { :alarm } else { :plain }}
    />
    <Chart/>
  </section>
}

type Tone = plain | good | alarm

// The bar runs from `start` to `end`. Those two and `mark` are fractions of the gauge's width.
view Gauge(
  id: Literal,
  label: Str,
  limits: Str,
  reading: Str,
  end: F64,
  tone: Tone,
  start: F64 = 0.0,
  mark: F64? = none,
) {
  <div id={id} class="gauge" data-tone={tone.name}>
    <p><b>{label}</b><small>{limits}</small><span class="reading">{reading}</span></p>
    <div class="track" aria-hidden="true">
      <div
        class="bar"
        style.left="{percent(min(start, end))}%"
        style.width="{percent((end - start).abs())}%"
      ></div>
      if mark is some(at) { <div class="mark" style.left="{percent(at)}%"></div> }
    </div>
  </div>
}

fn percent(fraction: F64) -> F64 { (100.0 * fraction).round_to(1) }
