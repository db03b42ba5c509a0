@import "stet/look";

@palette { color: #ffc247 }

:root {
  --night: #14122e;
  --panel: #1e1b42;
  --line: #38346a;
  --cream: #fff4dc;
  --dim: #b4afd8;
  --gold: #ffc247;
  --mint: #3ee6c1;
  --ghost: #7cc8ff;
  --alarm: #ff7078;
  --headline-size: 1.15rem;
  --font-sans: ui-rounded, "Trebuchet MS", system-ui, sans-serif;
  --font-heading: var(--font-sans);
}

body { background: var(--night) }

.toy {
  display: grid;
  grid-template: "scene panel" minmax(0, 1fr) "dock panel" auto / minmax(0, 1fr) 22.5rem;
  height: 100dvh;
  color: var(--cream);
  background: var(--night);
}

.scene { grid-area: scene; container-type: size; position: relative; min-height: 0; overflow: hidden }

#stage { position: absolute; inset: 0; width: 100%; height: 100%; touch-action: none }
#stage[data-cursor="over"] { cursor: grab }
#stage[data-cursor="holding"] { cursor: grabbing }

#ghost-arrow {
  position: absolute;
  z-index: 1;
  width: 32px;
  height: 32px;
  translate: -50% -50%;
  fill: var(--ghost);
  stroke: var(--night);
  stroke-width: 2;
  stroke-linejoin: round;
  pointer-events: none;
}

.scene header { position: absolute; top: 1.25rem; left: 1.5rem; pointer-events: none }

h1 { font-size: clamp(1.25rem, 2.5vw, 2.25rem); font-weight: 800; line-height: 1.05 }
h1 span { display: block; color: var(--gold) }
h1 + p { margin-top: 0.4rem; font-size: 0.95rem }

/* The landing card may be just under the title. */
@container (max-width: 40rem) {
  .scene header { top: 0.8rem; left: 1rem }
  h1 { font-size: 1.25rem }
  h1 + p { display: none }
}

aside { grid-area: panel; overflow-y: auto; border-left: 1px solid var(--line); background: var(--panel) }
aside section { display: grid; gap: 0.65rem; padding: 0.9rem 1.15rem }
aside section + section { border-top: 1px solid var(--line) }

/* Toasts go at the foot of the panel, which has no buttons and is well below the help's Close. */
.toasts { --toasts-inset: auto 1.15rem 0.75rem auto; width: 15.5rem }
.toast { border: 1px solid var(--mint); color: var(--mint); background: var(--night) }

/* On a small screen the scene leaves room for the buttons, three gauges and the scoreboard, and the
   rest scrolls. It does so with the ghost off too, since the scene's size has a say in a drag. */
@media (max-width: 56rem), (max-height: 30rem) {
  :root { --scene-height: max(min(62svh, 100svh - 20.5rem), 19rem) }
  .toy { grid-template: "scene" var(--scene-height) "dock" auto "panel" auto / minmax(0, 1fr); height: auto }
  .scene header { top: 0.8rem; left: 1rem }
  h1 + p { display: none }

  /* Here they lie in a row on the water, and scroll with it, so no button can slide under them.
     The help doesn't scroll with the page, so while it's open, nor do they. */
  .toasts {
    --toasts-inset: calc(var(--scene-height) - 0.25rem) auto auto 0.25rem;
    position: absolute !important;
    display: flex;
    flex-flow: row wrap-reverse;
    gap: 0.2rem;
    width: max-content;
    max-width: calc(100% - var(--panel-width, 0rem) - 0.5rem);
    translate: 0 -100%;
  }

  :root:has(:modal) .toasts { position: fixed !important }
  .toast { gap: 0.2rem; margin: 0; padding: 0 0.2rem 0 0.5rem; font-size: 0.75rem; white-space: nowrap }

  /* The gauges leave their sections, so that those three can come first. */
  aside { display: flex; flex-direction: column; gap: 0.5rem; padding: 0.45rem 0.75rem 0.9rem; border-left: 0 }
  aside section:has(.gauge) { display: contents }
  aside section:not(:has(.gauge)) { padding: 0.6rem 0 0 }
  #swivel, #thrust { order: -2 }
  #calm { order: -1 }
}

/* With the panel under the dock, the first two gauges make room for Land now. */
@media (max-width: 56rem) and (height > 30rem), (width < 40rem) {
  aside { --land-now-width: 4.9rem; position: relative }
  #swivel, #thrust { margin-right: calc(var(--land-now-width) + 0.5rem) }
}

/* An upright phone needs enough sky for the landing card, above a booster that's standing. */
@media (max-width: 30rem) and (orientation: portrait) {
  :root { --scene-height: max(min(62svh, 100svh - 20.5rem), 70vw + 9.8rem) }
}

/* A phone that's held sideways has the panel beside the scene, and the buttons under both. */
@media (min-width: 40rem) and (max-height: 30rem) {
  :root { --scene-height: max(100svh - 5rem, 17rem); --panel-width: 12.5rem }
  .toy { grid-template: "scene panel" var(--scene-height) "dock dock" auto / minmax(0, 1fr) var(--panel-width) }
  h1 { font-size: 1.25rem }
}

@media (max-width: 22rem) {
  h1 { font-size: 1rem }
  aside { --land-now-width: 2.75rem }
}
