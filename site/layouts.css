/* The layouts. Every query about the size of the window or the scene is here, apart from the one
   for the help's two columns of keys. A rem is usually 16 pixels.

   Layout      When the window is                The panel is
   Large       over 56rem wide and 30rem high    beside the scene and the dock
   Sideways    40rem or wider, to 30rem high     beside the scene, with the dock under both
   Stacked     any other size                    under the dock, which is under the scene

   Sideways and Stacked are both Small, and share some rules. Three more queries add to those:

   Tight       to 30rem wide, or to 50rem wide and 30rem high      has smaller buttons
   Upright     to 30rem wide, and no wider than it's high          has more sky and a closer dock
   Tiny        to 22rem wide                                       has a smaller title and card

   The title and the landing card also go by the size of the scene.

   README.md's table under "Screens" has the sizes at which the first screen is promised to fit, and
   layout.tests checks the figures below at those sizes.

   This sheet comes before the others, so each selector begins with .toy to outweigh theirs. */

/* What the scene's height is worked out from. These are measured and rounded, with the taller
   buttons of a touch screen, so change one if you change the height of what it stands for. */
:root {
  /* The dock, with its buttons in one row or in two. */
  --one-row-dock: 5rem;
  --two-row-dock: 10rem;

  /* A stacked panel, down as far as it has to show: three gauges, and then the scoreboard. */
  --panel-head: 10.5rem;

  /* A stacked scene takes what those leave, which is 100svh - 20.5rem, up to 62% of the window. It
     does so with the ghost off too, since the scene's size has a say in a drag. */
  --room-for-scene: min(62svh, 100svh - var(--two-row-dock) - var(--panel-head));

  /* An upright scene is 15 m across (`home` in camera.stet). It shows 2 m of sea, and the nose of a
     booster on a rough deck gets 8.4 m above that. Together, that's 70% of the scene's width. */
  --standing-booster: 70vw;

  /* The card's top is just under the title and the tools. In the sky, it's this high at most. */
  --card-top: 3.7rem;
  --card-height: 6.1rem;
}

/* A narrow scene. The landing card may be just under the title. */
@container (max-width: 40rem) {
  .toy .scene header { top: 0.8rem; left: 1rem }
  .toy h1 { font-size: 1.25rem }
  .toy h1 + p { display: none }
}

/* Large. The page fills the window, and only the panel scrolls. */
@media (width > 56rem) and (height > 30rem) {
  .toy { grid-template: "scene panel" minmax(0, 1fr) "dock panel" auto / minmax(0, 1fr) 22.5rem; height: 100dvh }
  .toy #verdict { font-size: var(--headline-size); line-height: 1.25 }
}

/* Small. The first screen has the scene, the dock and the head of the panel, and the rest scrolls. */
@media (max-width: 56rem), (max-height: 30rem) {
  .toy .scene header { top: 0.8rem; left: 1rem }
  .toy h1 + p { display: none }

  /* The notices lie in a row on the water, and scroll with it, so no button can slide under them. */
  .toy .toasts {
    --toasts-inset: calc(var(--scene-height) - 0.25rem) auto auto 0.25rem;
    position: absolute !important;
    display: flex;
    flex-flow: row wrap-reverse;
    gap: 0.2rem;
    width: max-content;
    max-width: calc(100% - var(--panel-width, 0rem) - 0.5rem);
    translate: 0 -100%;
  }

  /* The help doesn't scroll with the page, so while it's open, nor do they. Their widget moves them
     into it. */
  .toy :modal .toasts { position: fixed !important }
  .toy .toast { gap: 0.2rem; margin: 0; padding: 0 0.2rem 0 0.5rem; font-size: 0.75rem; white-space: nowrap }

  /* The gauges leave their sections, so that three of them can come first. */
  .toy aside { display: flex; flex-direction: column; gap: 0.5rem; padding: 0.45rem 0.75rem 0.9rem; border-left: 0 }
  .toy aside section:has(.gauge) { display: contents }
  .toy aside section:not(:has(.gauge)) { padding: 0.6rem 0 0 }
  .toy :is(#swivel, #thrust) { order: -2 }
  .toy #calm { order: -1 }
  .toy #race { padding: 0 }

  .toy #headline { margin-top: 0.3rem; font-size: 1rem }
  .toy .gauge p { margin: 0; font-size: 0.8rem; line-height: 1.25 }
  .toy .track { margin-top: 0.15rem }
}

/* Tight. Stacked and Sideways come later, and size some of these buttons again. */
@media (max-width: 30rem), (max-width: 50rem) and (max-height: 30rem) {
  .toy .dock { column-gap: 0.7rem; padding-inline: 0.25rem }
  .toy :is(.dock, .tools, aside) button { min-width: 2.1rem; padding: 0 0.4rem; font-size: 0.78rem }
  .toy .tools button { height: 2.1rem }
}

/* Stacked. */
@media (max-width: 56rem) and (height > 30rem), (width < 40rem) {
  .toy {
    --scene-height: max(var(--room-for-scene), 19rem);
    --land-now-width: 4.9rem;
    grid-template: "scene" var(--scene-height) "dock" auto "panel" auto / minmax(0, 1fr);
  }

  /* Land now goes beside the first two gauges, where it takes no height and even a short phone
     shows it. That leaves the Ghost button's row to the scoreboard. */
  .toy aside { position: relative }
  .toy :is(#swivel, #thrust) { margin-right: calc(var(--land-now-width) + 0.5rem) }
  .toy #race :is(.ghost-switch, .land-now) { flex-direction: column; gap: 0; height: 3.3rem }
  .toy #race .land-now { position: absolute; top: 0.6rem; right: 0.75rem; width: var(--land-now-width); padding: 0; line-height: 1.1; white-space: normal }
  .toy #race { grid-template-columns: auto minmax(0, 1fr) }
  .toy :is(#scoreboard, .invitation) { grid-column: auto }
}

/* Upright. The scene needs enough sky for the card above a standing booster, which comes to
   70vw + 9.8rem. It can't give up any of that, so the dock closes up for the scoreboard. */
@media (max-width: 30rem) and (orientation: portrait) {
  .toy { --scene-height: max(var(--room-for-scene), var(--standing-booster) + var(--card-top) + var(--card-height)) }
  .toy .landing { top: var(--card-top) }
  .toy .dock { row-gap: 0.25rem; padding-block: 0.3rem 0.35rem }
  .toy .dock legend { margin-bottom: 0.1rem }
}

/* Sideways. */
@media (min-width: 40rem) and (max-height: 30rem) {
  .toy {
    --scene-height: max(100svh - var(--one-row-dock), 17rem);
    --panel-width: 12.5rem;
    grid-template: "scene panel" var(--scene-height) "dock dock" auto / minmax(0, 1fr) var(--panel-width);
  }

  .toy h1 { font-size: 1.25rem }

  /* All of the dock's buttons go in one row. */
  .toy .dock { column-gap: 0.4rem; justify-content: space-evenly; padding: 0.45rem 0 0.6rem }
  .toy .dock button { min-width: min(2.5rem, 4.7vw) }

  /* The panel is narrow, so a gauge's limits get a line of their own, and each racer takes two. */
  .toy #headline { font-size: 0.85rem }
  .toy #headline::before { flex: none }
  .toy .gauge p { flex-wrap: wrap; gap: 0 0.2rem }
  .toy .gauge small { order: 1; width: 100% }
  .toy :is(.feet, .stunts) { grid-template-columns: 1fr }
  .toy #race { grid-template-columns: auto auto; gap: 0.2rem }
  .toy #race button { min-width: 1.6rem; height: 2rem; min-height: 0; padding: 0 }
  .toy #race :is(.ghost-switch, .land-now) { gap: 0.25rem; font-size: 0.78rem }
  .toy .ghost-baffles span { font-size: 0.65rem; letter-spacing: 0; text-transform: none }
  .toy #scoreboard { grid-template-columns: auto 1fr; padding-inline: 0.3rem; font-size: 0.72rem; line-height: 0.875rem }
  .toy .racer span:not(.stopwatch) { order: 1 }
  .toy .racer .phase { text-align: right }
}

/* Tiny. */
@media (max-width: 22rem) {
  .toy { --land-now-width: 2.75rem }
  .toy h1 { font-size: 1rem }
  .toy .landing { column-gap: 0.3rem }
  .toy .landing dl { gap: 0.6rem }
  .toy .landing button { padding-inline: 0.5rem }
}

/* The landing card is in the sky, unless one of the next two places suits the scene better.

   Both go by a height of 33.5rem, which has to be written out, since a query can't use a variable.
   The scene then shows 15 m from top to bottom, of which 1.8 m is water under the lowest that the
   deck goes. That's 4rem, which holds the card in one row, with a mouse's buttons, and its margin. */

/* On the water. In a narrower window, that's where the notices go. */
@media (width > 56rem) {
  @container (min-width: 40rem) and (min-height: 33.5rem) {
    .toy .landing { top: auto; bottom: 0.6rem; width: max-content; padding: 0.45rem 0.7rem 0.45rem 1.1rem; column-gap: 1.4rem }
    .toy .landing dl { order: 0 }
  }
}

/* At the side of a short scene. A booster on the pad keeps within 4.5 m of the middle, or 30cqh. */
@container (height < 33.5rem) and (min-aspect-ratio: 6 / 5) {
  .toy .landing {
    inset: var(--card-top) 0.4rem auto auto;
    display: grid;
    row-gap: 0.1rem;
    justify-content: stretch;
    width: clamp(8rem, 50cqw - 30cqh - 0.5rem, 10rem);
    padding: 0.35rem 0.4rem 0.4rem;
    translate: none;
  }

  .toy .landing h2 { font-size: 0.95rem }
  .toy .landing dl { order: 0; display: block }
  .toy .landing dl div { display: flex; align-items: baseline; justify-content: space-between; white-space: nowrap }
  .toy .landing dd { font-size: 0.8rem }
  .toy .landing button { height: 2.1rem; min-height: 0; padding: 0; font-size: 0.75rem }
}
