/* If the stage needs more room than the window has, it takes it, and the page scrolls. */
main {
  display: grid;
  grid-template: 1fr / minmax(0, 1fr) clamp(20rem, 30vw, 29rem);
  height: 100dvh;
}

.notebook {
  position: relative;
  display: flex;
  flex-direction: column;
  gap: .5rem;
  padding: .7rem 1.4rem;
  overflow-y: auto;
  background: var(--paper);
  box-shadow: -2px 0 18px #1a120866, inset 14px 0 18px -14px #6b4a1e66;
}

/* In a short window the notebook scrolls, and nothing in it is squeezed. */
.notebook > :global(*) { flex-shrink: 0 }

/* A notice keeps clear of the links at the notebook's foot. */
main:not(:has(> .kneeling)) :global(.toasts) { --toasts-inset: auto 1rem 3rem auto }

h1 { font-size: 1.75rem; font-style: italic; line-height: 1.1 }
header p { margin: .3rem 0 0; font-size: .875rem; line-height: 1.3; color: var(--faded-ink) }

@media (max-width: 50rem) and (orientation: portrait), (width < 35rem) {
  main { grid-template: min-content minmax(9rem, 1fr) / minmax(0, 1fr) }
  main :global(.stage) { min-height: 53dvh }
  .notebook { padding: .7rem 1rem; box-shadow: 0 -2px 14px #1a120866 }
}

@media (max-width: 50rem), (max-height: 30rem) {
  h1 { font-size: 1.3rem }
  header p { margin-top: .1rem; font-size: .75rem }

  /* The key needs the room. */
  .kneeling h1 { display: none }
}

/* These windows are too small to share, as when the browser is zoomed far in. So the page is one
   column, which scrolls. views/stage.css and views/close_up.css change at the same sizes. */
@media (width < 35rem) and (height < 28rem), (width < 40rem) and (height < 17.5rem), (height < 15rem) {
  main { display: block; height: auto }
  .notebook { padding-inline: max(1rem, 50% - 13rem); overflow: visible }
}
