.dock {
  grid-area: dock;
  display: flex;
  flex-wrap: wrap;
  gap: 0.5rem 1.25rem;
  justify-content: center;
  padding: 0.6rem 0.75rem 0.8rem;
  border-top: 1px solid var(--line);
}

fieldset { display: block; margin: 0; padding: 0; border: 0 }

legend, .ghost-baffles span {
  margin-bottom: 0.25rem;
  padding: 0;
  font-size: 0.7rem;
  font-weight: 700;
  letter-spacing: 0.08em;
  text-transform: uppercase;
  color: var(--dim);
}

.keys { display: flex; gap: 0.2rem }

button {
  min-width: 2.5rem;
  height: 2.5rem;
  padding: 0 0.6rem;
  border: 1px solid var(--line);
  border-radius: 0.6rem;
  font-size: 0.85rem;
  font-weight: 700;
  color: var(--cream);
  background: var(--panel);
  touch-action: manipulation;
}

button:enabled:hover { border-color: var(--gold) }
button:enabled:active { translate: 0 1px }
button:disabled { color: var(--dim); opacity: 0.45 }
button[aria-pressed="true"] { border-color: var(--gold); color: var(--night); background: var(--gold) }

.ghost-switch, .land-now { gap: 0.4rem }
.ghost-baffles { grid-column: 1 / -1; display: flex; gap: 0.2rem; align-items: center }
.ghost-baffles span { flex: 1; margin: 0; line-height: 1.2 }
.ghost-switch[aria-pressed="true"], .ghost-baffles [aria-pressed="true"] { border-color: var(--ghost); background: var(--ghost) }

.tools { position: absolute; top: 0.8rem; right: 0.8rem; display: flex; gap: 0.3rem }
.tools button { border-radius: 50% }
