figure { margin: 0.2rem 0 0 }
svg { display: block; width: 100%; height: 5rem; border-radius: 0.5rem; background: var(--night) }

line, polyline { fill: none; vector-effect: non-scaling-stroke }
line { stroke: var(--line); stroke-dasharray: 3 4 }
polyline { stroke: currentColor; stroke-width: 2; stroke-linejoin: round }

.swivel { color: var(--gold) }
.slosh { color: var(--mint) }
.ghost-slosh { color: var(--ghost); stroke-dasharray: 5 4 }

figcaption { display: flex; flex-wrap: wrap; gap: 0 0.9rem; margin-top: 0.3rem; font-size: 0.72rem; color: var(--dim) }
figcaption :is(.swivel, .slosh)::before { content: "━ " }
figcaption .ghost-slosh::before { content: "╍ " }
.span { margin-left: auto }

/* A high-contrast theme has few colors, so there each line has a pattern of its own too. */
@media (forced-colors: active) {
  svg { outline: 1px solid CanvasText; background: Canvas }
  line { stroke: GrayText; stroke-dasharray: none }

  .swivel { --pattern: solid; color: CanvasText }
  .slosh { --pattern: dotted; color: Highlight; stroke-dasharray: 2 2 }
  .ghost-slosh { --pattern: dashed; color: LinkText; stroke-dasharray: 6 4 }

  figcaption :is(.swivel, .slosh, .ghost-slosh)::before {
    content: "";
    display: inline-block;
    width: 1.1rem;
    margin-right: 0.25rem;
    border-top: 2px var(--pattern);
    vertical-align: middle;
  }
}
