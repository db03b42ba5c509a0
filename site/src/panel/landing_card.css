/* The card keeps clear of the booster and the deck. It lies in the sky above them, unless the
   scene's size gives it a better place. */
.landing {
  position: absolute;
  top: 4rem;
  left: 50%;
  display: flex;
  flex-wrap: wrap;
  gap: 0.3rem 0.7rem;
  align-items: center;
  justify-content: center;
  width: 21rem;
  max-width: calc(100% - 1rem);
  padding: 0.4rem;
  border: 1px solid var(--line);
  border-radius: 1rem;
  background: rgb(20 18 46 / 0.92);
  translate: -50% 0;
}

h2 { font-size: 1.15rem; font-weight: 800; line-height: 1.15; color: var(--mint) }
dl { order: 1; display: flex; gap: 1rem; margin: 0; text-align: center }
dl div { display: block }
dt, p { margin: 0; font-size: 0.72rem; line-height: 1.25; color: var(--dim) }
dd { margin: 0; font-size: 1.05rem; font-weight: 700; line-height: 1.2 }
button { border: 0; font-weight: 700; color: var(--night); background: var(--gold) }

/* An upright phone may have only just enough sky. */
@media (max-width: 30rem) and (orientation: portrait) {
  .landing { top: 3.7rem }
}

@media (max-width: 22rem) {
  .landing { column-gap: 0.3rem }
  dl { gap: 0.6rem }
  button { padding-inline: 0.5rem }
}

/* A large scene has room for it on the water. On a small screen, that's where the toasts go. */
@media (width > 56rem) {
  @container (min-width: 40rem) and (min-height: 33.5rem) {
    .landing { top: auto; bottom: 0.6rem; width: max-content; padding: 0.45rem 0.7rem 0.45rem 1.1rem; column-gap: 1.4rem }
    dl { order: 0 }
  }
}

/* A short scene has room only at the side. The booster keeps within 30cqh of the middle. */
@container (height < 33.5rem) and (min-aspect-ratio: 6 / 5) {
  .landing {
    inset: 3.7rem 0.4rem auto auto;
    display: grid;
    row-gap: 0.1rem;
    justify-content: stretch;
    width: clamp(8rem, 50cqw - 30cqh - 0.5rem, 10rem);
    padding: 0.35rem 0.4rem 0.4rem;
    translate: none;
  }

  h2 { font-size: 0.95rem }
  dl { order: 0; display: block }
  dl div { display: flex; align-items: baseline; justify-content: space-between; white-space: nowrap }
  dd { font-size: 0.8rem }
  button { height: 2.1rem; min-height: 0; padding: 0; font-size: 0.75rem }
}

@media (prefers-reduced-motion: no-preference) {
  .landing { animation: appear 0.4s ease-out }
}

@keyframes appear {
  from { opacity: 0; scale: 0.9 }
}
