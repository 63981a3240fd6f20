.stage { position: relative; overflow: clip; background: #232b1c }

.top, .bottom {
  position: absolute;
  display: flex;
  gap: .5rem;
  pointer-events: none;
}

.top { inset: .75rem .75rem auto; justify-content: space-between; align-items: start }
.bottom { inset: auto 4rem .75rem .75rem; flex-direction: column; align-items: start }
.top > :global(*) { pointer-events: auto }

.tip {
  margin: 0;
  padding: .45rem .85rem;
  border-radius: .7rem;
  background: var(--gold);
  color: var(--ink);
  line-height: 1.25;
  box-shadow: 0 2px 8px #0006;
}

@media (max-width: 50rem), (max-height: 30rem) {
  .top { inset: .5rem .5rem auto; flex-wrap: wrap }

  /* The day's words are squeezed first, and only then does Kneel go below them. */
  .top > :global(*) { flex: 1 1 min-content; max-width: max-content }

  .bottom { inset: auto .5rem .5rem }
  .tip { padding: .35rem .6rem; font-size: .8125rem }

  /* A small screen is pinched, and still has the Kneel button. */
  .zoom { display: none }
}
