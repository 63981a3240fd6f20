/* If the stage needs more room than the window has, it takes it, and the page scrolls. */
main {
  display: grid;
  grid-template: 1fr / minmax(0, 1fr) clamp(20rem, 30vw, 29rem);
  height: 100dvh;
}

.notebook {
  position: relative;
  display: flex;
  flex-direction: column;
  gap: .5rem;
  padding: .7rem 1.4rem;
  overflow-y: auto;
  background: var(--paper);
  box-shadow: -2px 0 18px #1a120866, inset 14px 0 18px -14px #6b4a1e66;
}

/* In a short window the notebook scrolls, and nothing in it is squeezed. */
.notebook > :global(*) { flex-shrink: 0 }

/* A notice keeps clear of the links at the notebook's foot. */
main:not(:has(> .kneeling)) :global(.toasts) { --toasts-inset: auto 1rem 3rem auto }

h1 { font-size: 1.75rem; font-style: italic; line-height: 1.1 }
header p { margin: .3rem 0 0; font-size: .875rem; line-height: 1.3; color: var(--faded-ink) }

@media (max-width: 50rem) and (orientation: portrait), (width < 35rem) {
  main { grid-template: min-content minmax(9rem, 1fr) / minmax(0, 1fr) }
  main :global(.stage) { min-height: 53dvh }
  .notebook { padding: .7rem 1rem; box-shadow: 0 -2px 14px #1a120866 }
}

@media (max-width: 50rem), (max-height: 30rem) {
  h1 { font-size: 1.3rem }
  header p { margin-top: .1rem; font-size: .75rem }

  /* The key needs the room. */
  .kneeling h1 { display: none }
}

/* These windows are too small to share, as when the browser is zoomed far in. So the page is one
   column, which scrolls, and nothing floats over the forest. */
@media (width < 35rem) and (height < 28rem), (width < 40rem) and (height < 17.5rem), (height < 15rem) {
  main { display: block; height: auto }
  .notebook { padding-inline: max(1rem, 50% - 13rem); overflow: visible }

  /* The wheel and a finger move the forest and not the page, so it mustn't fill the window. */
  main :global(.stage:not(:has(.close-up))) { --view-height: max(8rem, 100dvh - 8rem) }
  main :global(:is(#woods, .sky)) { grid-row: 2 / 3 }
  main :global(.stage > :is(.top, .bottom)) { margin: .5rem }
  main :global(.tip) { order: 1 }

  /* The mushroom and its button come first, and the reading goes below them. */
  main :global(.close-up) {
    grid-template: min(100dvh - 4.5rem, 11rem) auto auto / auto minmax(0, 1fr);
    align-items: start;
  }

  main :global(.close-up header) { display: contents }
  main :global(.close-up .specimen) { grid-area: 1 / 2 / 2 / 3 }
  main :global(.close-up footer) { grid-area: 2 / 1 / 3 / 3 }
  main :global(.close-up .reading) { z-index: 1; grid-area: 3 / 1 / 4 / 3; margin: .5rem auto 0 }
}
