.landing {
  position: absolute;
  top: 18%;
  left: 50%;
  display: grid;
  gap: 0.6rem;
  justify-items: center;
  width: max-content;
  max-width: calc(100% - 2rem);
  padding: 0.9rem 1.4rem 1.1rem;
  border: 1px solid var(--line);
  border-radius: 1rem;
  text-align: center;
  background: rgb(20 18 46 / 0.88);
  translate: -50% 0;
}

b { display: block; font-size: 1.4rem; color: var(--mint) }
button { border: 0; font-weight: 700; color: var(--night); background: var(--gold) }

@media (prefers-reduced-motion: no-preference) {
  .landing { animation: appear 0.4s ease-out }
}

@keyframes appear {
  from { opacity: 0; scale: 0.9 }
}
