/* The card lies over the water, or on a phone over the sky, so that the booster can be poked. */
.landing {
  position: absolute;
  bottom: 0.6rem;
  left: 50%;
  display: flex;
  gap: 0.3rem 1.4rem;
  align-items: center;
  justify-content: center;
  width: max-content;
  max-width: calc(100% - 1rem);
  padding: 0.45rem 0.7rem 0.45rem 1.1rem;
  border: 1px solid var(--line);
  border-radius: 1rem;
  background: rgb(20 18 46 / 0.92);
  translate: -50% 0;
}

h2 { font-size: 1.15rem; font-weight: 800; color: var(--mint) }
dl { display: flex; gap: 1rem; margin: 0; text-align: center }
dl div { display: block }
dt, p { margin: 0; font-size: 0.72rem; color: var(--dim) }
dd { margin: 0; font-size: 1.05rem; font-weight: 700; line-height: 1.2 }
button { border: 0; font-weight: 700; color: var(--night); background: var(--gold) }

@media (max-width: 40rem) {
  .landing { top: 4rem; bottom: auto; flex-wrap: wrap; width: 21rem; padding: 0.5rem; column-gap: 0.7rem }
  dl { order: 1 }
}

@media (prefers-reduced-motion: no-preference) {
  .landing { animation: appear 0.4s ease-out }
}

@keyframes appear {
  from { opacity: 0; scale: 0.9 }
}
