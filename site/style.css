@import "stet/look";
@import "./layouts.css";

@palette { color: #ffc247 }

:root {
  --night: #14122e;
  --panel: #1e1b42;
  --line: #38346a;
  --cream: #fff4dc;
  --dim: #b4afd8;
  --gold: #ffc247;
  --mint: #3ee6c1;
  --ghost: #7cc8ff;
  --alarm: #ff7078;
  --headline-size: 1.15rem;
  --font-sans: ui-rounded, "Trebuchet MS", system-ui, sans-serif;
  --font-heading: var(--font-sans);
}

body { background: var(--night) }

.toy {
  display: grid;
  color: var(--cream);
  background: var(--night);
}

.scene { grid-area: scene; container-type: size; position: relative; min-height: 0; overflow: hidden }

#stage { position: absolute; inset: 0; width: 100%; height: 100%; touch-action: none }
#stage[data-cursor="over"] { cursor: grab }
#stage[data-cursor="holding"] { cursor: grabbing }

#ghost-arrow {
  position: absolute;
  z-index: 1;
  width: 32px;
  height: 32px;
  translate: -50% -50%;
  fill: var(--ghost);
  stroke: var(--night);
  stroke-width: 2;
  stroke-linejoin: round;
  pointer-events: none;
}

.scene header { position: absolute; top: 1.25rem; left: 1.5rem; pointer-events: none }

h1 { font-size: clamp(1.25rem, 2.5vw, 2.25rem); font-weight: 800; line-height: 1.05 }
h1 span { display: block; color: var(--gold) }
h1 + p { margin-top: 0.4rem; font-size: 0.95rem }

aside { grid-area: panel; overflow-y: auto; border-left: 1px solid var(--line); background: var(--panel) }
aside section { display: grid; gap: 0.65rem; padding: 0.9rem 1.15rem }
aside section + section { border-top: 1px solid var(--line) }

/* Toasts go at the foot of the panel, which has no buttons and is well below the help's Close. */
.toasts { --toasts-inset: auto 1.15rem 0.75rem auto; width: 15.5rem }
.toast { border: 1px solid var(--mint); color: var(--mint); background: var(--night) }
