/* The controls take the first row and the last. The woods and the sky fill the rows that are named
   "forest", which here is all three, so the controls float over them. */
.stage {
  --middle-row: minmax(.5rem, 1fr);
  position: relative;
  display: grid;
  grid-template: [forest-start] auto var(--middle-row) auto [forest-end] / minmax(0, 1fr);
  overflow: clip;
  background: #232b1c;
}

.top, .bottom {
  position: relative;
  display: flex;
  gap: .5rem;
  pointer-events: none;
}

.top { margin: .75rem .75rem 0; justify-content: space-between; align-items: start }
.bottom { grid-row: 3; margin: 0 4rem .75rem .75rem; flex-direction: column; align-items: start }
.top > :global(*) { pointer-events: auto }

.tip {
  margin: 0;
  padding: .45rem .85rem;
  border-radius: .7rem;
  background: var(--gold);
  color: var(--ink);
  line-height: 1.25;
  box-shadow: 0 2px 8px #0006;
}

@media (max-width: 50rem), (max-height: 30rem) {
  .top { margin: .5rem .5rem 0; flex-wrap: wrap }

  /* The day's words are squeezed first, and only then does Kneel go below them. */
  .top > :global(*) { flex: 1 1 min-content; max-width: max-content }

  .bottom { margin: 0 .5rem .5rem }
  .tip { padding: .35rem .6rem; font-size: .8125rem }

  /* A small screen is pinched, and still has the Kneel button. */
  .zoom { display: none }
}

/* Where app.css makes the page one column, the controls go above and below the forest. */
@media (width < 35rem) and (height < 28rem), (width < 40rem) and (height < 17.5rem), (height < 15rem) {
  .stage { grid-template-rows: auto [forest-start] var(--middle-row) [forest-end] auto }

  /* The wheel and a finger move the forest and not the page, so it mustn't fill the window. A
     close-up takes the place of these controls, and sets its own height. */
  .stage:has(> .top) { --middle-row: minmax(max(8rem, 100dvh - 8rem), 1fr) }

  .top, .bottom { margin: .5rem }
  .tip { order: 1 }
}
