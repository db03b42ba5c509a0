// A strip chart of the nozzle and the fuel, which shows one chasing the other.
import ../current
import ../toy/records
import ../trace { samples_kept, seconds_kept }

pub view Chart() {
  live has_ghost = current.race.ghost is not none

  <figure>
    <svg
      viewBox="0 -22 {samples_kept} 44"
      preserveAspectRatio="none"
      role="img"
      aria-label="The swivel and the slosh over the last {seconds_kept} seconds, with right as up"
    >
      for y in [-20, 0, 20] { <line x1="0" x2={samples_kept} y1={y} y2={y}/> }
      <polyline class="swivel" points={records.trace.line(sample => sample.swivel)}/>
      <polyline class="slosh" points={records.trace.line(sample => sample.slosh)}/>
      if @has_ghost {
        <polyline class="ghost-slosh" points={records.trace.line(sample => sample.ghost_slosh)}/>
      }
    </svg>
    <figcaption>
      <span class="swivel">"Swivel"</span>
      <span class="slosh">"Fuel slosh"</span>
      if @has_ghost { <span class="ghost-slosh">"Ghost"</span> }
      <span class="span">"last {seconds_kept} seconds"</span>
    </figcaption>
  </figure>
}
