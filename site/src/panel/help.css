.help {
  width: min(40rem, 100% - 1.5rem);
  max-width: none;
  border: 1px solid var(--line);
  font-size: 0.9rem;
  color: var(--cream);
  background: var(--panel);
}

header { display: flex; align-items: center; justify-content: space-between }
header button { border-color: var(--line); color: var(--cream); background: var(--night) }
h2 { font-size: 1.3rem; font-weight: 800 }
h3 { font-size: 1rem; color: var(--gold) }
p { color: inherit }

.help :global(dl.shortcuts > div) { padding-block: 0.2rem; border: 0 }
.help :global(kbd) { border-color: var(--line); color: var(--cream) }

.times { padding: 0; list-style: none }
.times li { display: flex; gap: 0.6rem; align-items: center; margin: 0; white-space: nowrap }
.times li > :first-child { flex: 0 0 4.5rem }
.bar { height: 0.6rem; border-radius: 0.3rem; background: var(--mint) }

@media (min-width: 40rem) {
  .help :global(dl.shortcuts) { display: grid; grid-template-columns: 1fr 1fr; column-gap: 2rem }
}

@media (forced-colors: active) {
  .bar { background: Highlight }
}
