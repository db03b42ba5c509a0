h2 { display: flex; gap: 0.55rem; align-items: center; font-size: var(--headline-size); font-weight: 800 }
h2::before { content: ""; width: 0.7rem; height: 0.7rem; border-radius: 50%; background: var(--gold) }
h2:not([data-phase="hovering"])::before { background: var(--mint); box-shadow: 0 0 0.6rem var(--mint) }

.detail { margin-top: -0.5rem; font-size: 0.8rem; color: var(--dim) }

.gauge { --tone: var(--gold) }
.gauge[data-tone="good"] { --tone: var(--mint) }
.gauge[data-tone="alarm"] { --tone: var(--alarm) }
.gauge p { display: flex; gap: 0.45rem; align-items: baseline; font-size: 0.875rem; white-space: nowrap }
.gauge small { font-size: 0.72rem; color: var(--dim) }

.reading { margin-left: auto; font-weight: 700; font-variant-numeric: tabular-nums; color: var(--tone) }

.track { position: relative; height: 0.55rem; margin-top: 0.25rem; border-radius: 0.3rem; background: var(--night) }
.bar { position: absolute; inset-block: 0; border-radius: inherit; background: var(--tone) }
.mark { position: absolute; inset-block: -0.15rem; width: 2px; margin-left: -1px; background: var(--cream) }

.feet { display: grid; grid-template-columns: 1fr 1fr; gap: 0.5rem; padding: 0; list-style: none }
.feet li {
  margin: 0;
  padding: 0.2rem;
  border-radius: 1rem;
  font-size: 0.75rem;
  text-align: center;
  color: var(--dim);
  background: var(--night);
}
.feet .down { color: var(--night); background: var(--mint) }

/* A high-contrast theme takes away every background that isn't one of its own colors. */
@media (forced-colors: active) {
  h2[data-phase]::before { background: CanvasText }
  h2:not([data-phase="hovering"])::before { background: Highlight }
  .track { outline: 1px solid CanvasText }
  .bar { background: Highlight }
  .mark { outline: 1px solid Canvas; background: CanvasText }
}
