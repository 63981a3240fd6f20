/* The forest lies behind all three rows, and the controls take the first and the last. */
.stage {
  position: relative;
  display: grid;
  grid-template: auto minmax(var(--view-height, .5rem), 1fr) auto / minmax(0, 1fr);
  overflow: clip;
  background: #232b1c;
}

.top, .bottom {
  position: relative;
  display: flex;
  gap: .5rem;
  pointer-events: none;
}

.top { margin: .75rem .75rem 0; justify-content: space-between; align-items: start }
.bottom { grid-row: 3; margin: 0 4rem .75rem .75rem; flex-direction: column; align-items: start }
.top > :global(*) { pointer-events: auto }

.tip {
  margin: 0;
  padding: .45rem .85rem;
  border-radius: .7rem;
  background: var(--gold);
  color: var(--ink);
  line-height: 1.25;
  box-shadow: 0 2px 8px #0006;
}

@media (max-width: 50rem), (max-height: 30rem) {
  .top { margin: .5rem .5rem 0; flex-wrap: wrap }

  /* The day's words are squeezed first, and only then does Kneel go below them. */
  .top > :global(*) { flex: 1 1 min-content; max-width: max-content }

  .bottom { margin: 0 .5rem .5rem }
  .tip { padding: .35rem .6rem; font-size: .8125rem }

  /* A small screen is pinched, and still has the Kneel button. */
  .zoom { display: none }
}
