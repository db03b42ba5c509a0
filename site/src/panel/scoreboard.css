#race { grid-template-columns: 1fr 1fr; gap: 0.4rem 0.6rem; align-items: center }
#scoreboard, .invitation { grid-column: 1 / -1 }

p { margin: 0 }
.invitation { font-size: 0.8rem; line-height: 1.25; color: var(--dim) }

#scoreboard {
  display: grid;
  grid-template-columns: auto auto 1fr auto;
  column-gap: 0.5rem;
  padding: 0.15rem 0.5rem;
  border-radius: 0.5rem;
  font-size: 0.75rem;
  line-height: 1rem;
  white-space: nowrap;
  background: var(--night);
}

#scoreboard p { grid-column: 1 / -1 }
.racer { display: grid; grid-template-columns: subgrid; color: var(--cream) }
#ghost { color: var(--ghost) }
.stopwatch { font-weight: 700; font-variant-numeric: tabular-nums; text-align: right }

/* Its line is kept for it, so that nothing moves when it comes. */
#verdict { height: 1lh; font-weight: 800; text-align: center; color: var(--gold) }

/* Where there's room, it's as large as the headline. */
@media (width > 56rem) and (height > 30rem) {
  #verdict { font-size: var(--headline-size); line-height: 1.25 }
}

@media (max-width: 56rem), (max-height: 30rem) {
  #race { padding: 0 }
}

/* Land now is beside the gauges here, which leaves the Ghost button's row to the scoreboard. */
@media (max-width: 56rem) and (height > 30rem), (width < 40rem) {
  #race { grid-template-columns: auto minmax(0, 1fr) }
  #scoreboard, .invitation { grid-column: auto }
}

/* The panel is narrow here, so each racer takes two lines. */
@media (min-width: 40rem) and (max-height: 30rem) {
  #race { grid-template-columns: auto auto; gap: 0.2rem }
  #scoreboard { grid-template-columns: auto 1fr; padding-inline: 0.3rem; font-size: 0.72rem; line-height: 0.875rem }
  .racer span:not(.stopwatch) { order: 1 }
  .racer .phase { text-align: right }
}
