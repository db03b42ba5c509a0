@import "stet/look";

@palette { color: #ffc247 }

:root {
  --night: #14122e;
  --panel: #1e1b42;
  --line: #38346a;
  --cream: #fff4dc;
  --dim: #b4afd8;
  --gold: #ffc247;
  --mint: #3ee6c1;
  --alarm: #ff7078;
  --font-sans: ui-rounded, "Trebuchet MS", system-ui, sans-serif;
  --font-heading: var(--font-sans);
}

body { background: var(--night) }

.toy {
  display: grid;
  grid-template: "scene panel" minmax(0, 1fr) "dock panel" auto / minmax(0, 1fr) 22.5rem;
  height: 100dvh;
  color: var(--cream);
  background: var(--night);
}

.scene { grid-area: scene; position: relative; min-height: 0; overflow: hidden }

#stage { position: absolute; inset: 0; width: 100%; height: 100%; touch-action: none }
#stage[data-cursor="over"] { cursor: grab }
#stage[data-cursor="holding"] { cursor: grabbing }

.scene header { position: absolute; top: 1.25rem; left: 1.5rem; pointer-events: none }

h1 { font-size: clamp(1.25rem, 2.5vw, 2.25rem); font-weight: 800; line-height: 1.05 }
h1 span { display: block; color: var(--gold) }
h1 + p { margin-top: 0.4rem; font-size: 0.95rem }

aside { grid-area: panel; overflow-y: auto; border-left: 1px solid var(--line); background: var(--panel) }
aside section { display: grid; gap: 0.65rem; padding: 0.9rem 1.15rem }
aside section + section { border-top: 1px solid var(--line) }

/* Toasts go under the toolbar, clear of the booster and what it says. */
.toasts { --toasts-inset: 4rem 23.3rem auto auto; width: 15.5rem }
.toast { border: 1px solid var(--mint); color: var(--mint); background: var(--night) }

@media (max-width: 56rem) {
  .toy { grid-template: "scene" max(62svh, 19rem) "dock" auto "panel" auto / minmax(0, 1fr); height: auto }
  .scene header { top: 0.8rem; left: 1rem }
  .toasts { --toasts-inset: auto auto 0.75rem 0.75rem }
  h1 + p { display: none }
  aside { border-left: 0 }
}

@media (max-width: 22rem) {
  h1 { font-size: 1rem }
}
