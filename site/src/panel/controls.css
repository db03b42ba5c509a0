.dock {
  grid-area: dock;
  display: flex;
  flex-wrap: wrap;
  gap: 0.5rem 1.25rem;
  justify-content: center;
  padding: 0.6rem 0.75rem 0.8rem;
  border-top: 1px solid var(--line);
}

fieldset { display: block; margin: 0; padding: 0; border: 0 }

legend, .ghost-baffles span {
  margin-bottom: 0.25rem;
  padding: 0;
  font-size: 0.7rem;
  font-weight: 700;
  letter-spacing: 0.08em;
  text-transform: uppercase;
  color: var(--dim);
}

.keys { display: flex; gap: 0.2rem }

button {
  min-width: 2.5rem;
  height: 2.5rem;
  padding: 0 0.6rem;
  border: 1px solid var(--line);
  border-radius: 0.6rem;
  font-size: 0.85rem;
  font-weight: 700;
  color: var(--cream);
  background: var(--panel);
  touch-action: manipulation;
}

button:enabled:hover { border-color: var(--gold) }
button:enabled:active { translate: 0 1px }
button:disabled { color: var(--dim); opacity: 0.45 }
button[aria-pressed="true"] { border-color: var(--gold); color: var(--night); background: var(--gold) }

.ghost-switch, .land-now { gap: 0.4rem }
.ghost-baffles { grid-column: 1 / -1; display: flex; gap: 0.2rem; align-items: center }
.ghost-baffles span { flex: 1; margin: 0; line-height: 1.2 }
.ghost-switch[aria-pressed="true"], .ghost-baffles [aria-pressed="true"] { border-color: var(--ghost); background: var(--ghost) }

.tools { position: absolute; top: 0.8rem; right: 0.8rem; display: flex; gap: 0.3rem }
.tools button { border-radius: 50% }

@media (max-width: 30rem), (max-width: 50rem) and (max-height: 30rem) {
  .dock { column-gap: 0.7rem; padding-inline: 0.25rem }
  button { min-width: 2.1rem; padding: 0 0.4rem; font-size: 0.78rem }
  .tools button { height: 2.1rem }
}

/* An upright phone's scene can't give up any sky, so the buttons close up for the scoreboard. */
@media (max-width: 30rem) and (orientation: portrait) {
  .dock { row-gap: 0.25rem; padding-block: 0.3rem 0.35rem }
  legend { margin-bottom: 0.1rem }
}

/* On a phone that's held sideways, all of the buttons go in one row. */
@media (min-width: 40rem) and (max-height: 30rem) {
  .dock { column-gap: 0.4rem; justify-content: space-evenly; padding: 0.45rem 0 0.6rem }
  .dock button { min-width: min(2.5rem, 4.7vw) }
}

/* With the panel under the dock, Land now goes beside the first two gauges, where it takes no height
   and even a short phone shows it. */
@media (max-width: 56rem) and (height > 30rem), (width < 40rem) {
  .ghost-switch, .land-now { flex-direction: column; gap: 0; height: 3.3rem }
  .land-now { position: absolute; top: 0.6rem; right: 0.75rem; width: var(--land-now-width); padding: 0; line-height: 1.1; white-space: normal }
}

@media (min-width: 40rem) and (max-height: 30rem) {
  .ghost-switch, .land-now { gap: 0.25rem; font-size: 0.78rem }
  .ghost-switch, .land-now, .ghost-baffles button { min-width: 1.6rem; height: 2rem; min-height: 0; padding: 0 }
  .ghost-baffles span { font-size: 0.65rem; letter-spacing: 0; text-transform: none }
}
