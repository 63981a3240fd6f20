.habits { margin: 0; padding: 0; list-style: none }

li {
  position: relative;
  display: flex;
  align-items: center;
  gap: .6rem;
  margin: 0;
  padding: .15rem 0;
  border-top: 1px dotted var(--rule);
}

li > div { flex: 1; line-height: 1.2 }
b { font-weight: normal; font-style: italic; color: var(--faded-ink) }
small { display: block; font-size: .85rem; color: var(--faded-ink) }

.saying { display: block; padding: 0; line-height: inherit; text-align: start }
.saying u { color: var(--primary); text-underline-offset: .15em }
.saying:not(:hover) u { text-decoration-style: dotted }

/* The whole row opens the page, its pictures too. */
.saying::after { content: ""; position: absolute; inset: 0 }

.prospect {
  display: inline-block;
  padding: 0 .4em;
  border-radius: .6em;
  background: #e6dcc4;
  font-size: .8125rem;
  white-space: nowrap;
}

.prospect.up { background: #3f6b2c; color: white }
.prospect.maybe_up { background: var(--gold) }

.mark {
  display: grid;
  flex: none;
  place-items: center;
  width: 1.9rem;
  height: 1.9rem;
  border: 1px dashed var(--faded-ink);
  border-radius: 50%;
  color: var(--faded-ink);
}

.known .mark { border: 0; background: var(--hunch); color: white }
.known b { font-weight: bold; font-style: normal; color: var(--ink) }

li :global(.portrait) { flex: none; width: 2.1rem }
li :global(.under-view) { flex: none; width: 1.5rem; margin-left: -.3rem }
