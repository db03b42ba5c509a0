h2 { display: flex; justify-content: space-between; font-size: 0.875rem; font-weight: 700 }
h2 span { color: var(--gold) }

ul { display: grid; grid-template-columns: 1fr 1fr; gap: 0.35rem; padding: 0; list-style: none }

li {
  margin: 0;
  padding: 0.3rem 0.6rem;
  border: 1px dashed var(--line);
  border-radius: 0.55rem;
  line-height: 1.3;
}

b { display: flex; align-items: center; justify-content: space-between; font-size: 0.8rem }
small { display: block; font-size: 0.7rem; color: var(--dim) }

.earned { border: 1px solid var(--mint); color: var(--mint); background: rgb(62 230 193 / 0.1) }
