hgroup { scroll-margin: .5rem }
.last-seen { margin: .15rem 0 0; font-size: .9375rem; color: var(--faded-ink) }

.choices { display: flex; gap: .6rem }
.choices > button { flex: 1 }
.pick { background: var(--gold) }
.pick:hover { background: #ffe29a }

.news {
  display: flex;
  align-items: center;
  gap: .6rem;
  margin: 0;
  padding: .6rem .8rem;
  border-radius: .5rem;
  background: #e9d9fb;
  line-height: 1.3;
  animation: appear .8s;
}

.news > :global(svg) { flex: none; color: var(--hunch) }
.rare { background: #2c1f4d; color: #fbf3df; font-size: 1.0625rem }
.rare > :global(svg) { color: var(--gold) }
