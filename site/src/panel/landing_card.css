/* The card keeps clear of the booster and the deck. It lies in the sky above them, unless the
   scene's size gives it a better place in layouts.css. */
.landing {
  position: absolute;
  top: 4rem;
  left: 50%;
  display: flex;
  flex-wrap: wrap;
  gap: 0.3rem 0.7rem;
  align-items: center;
  justify-content: center;
  width: 21rem;
  max-width: calc(100% - 1rem);
  padding: 0.4rem;
  border: 1px solid var(--line);
  border-radius: 1rem;
  background: rgb(20 18 46 / 0.92);
  translate: -50% 0;
}

h2 { font-size: 1.15rem; font-weight: 800; line-height: 1.15; color: var(--mint) }
dl { order: 1; display: flex; gap: 1rem; margin: 0; text-align: center }
dl div { display: block }
dt, p { margin: 0; font-size: 0.72rem; line-height: 1.25; color: var(--dim) }
dd { margin: 0; font-size: 1.05rem; font-weight: 700; line-height: 1.2 }
button { border: 0; font-weight: 700; color: var(--night); background: var(--gold) }

@media (prefers-reduced-motion: no-preference) {
  .landing { animation: appear 0.4s ease-out }
}

@keyframes appear {
  from { opacity: 0; scale: 0.9 }
}
