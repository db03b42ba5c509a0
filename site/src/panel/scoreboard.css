#race { grid-template-columns: 1fr 1fr; gap: 0.4rem 0.6rem; align-items: center }
#scoreboard, .invitation { grid-column: 1 / -1 }

p { margin: 0 }
.invitation { font-size: 0.8rem; line-height: 1.25; color: var(--dim) }

#scoreboard {
  display: grid;
  grid-template-columns: auto auto 1fr auto;
  column-gap: 0.5rem;
  padding: 0.15rem 0.5rem;
  border-radius: 0.5rem;
  font-size: 0.75rem;
  line-height: 1rem;
  white-space: nowrap;
  background: var(--night);
}

#scoreboard p { grid-column: 1 / -1 }
.racer { display: grid; grid-template-columns: subgrid; color: var(--cream) }
#ghost { color: var(--ghost) }
.stopwatch { font-weight: 700; font-variant-numeric: tabular-nums; text-align: right }

/* Its line is kept for it, so that nothing moves when it comes. */
#verdict { height: 1lh; font-weight: 800; text-align: center; color: var(--gold) }
