.tally { margin: 0; line-height: 1.3 }

.kinds {
  display: grid;
  grid-template-columns: repeat(2, minmax(0, 1fr));
  gap: .5rem;
  margin: 0;
  padding: 0;
  list-style: none;
}

.kinds li { margin: 0 }

.kinds button {
  display: flex;
  align-items: center;
  gap: .5rem;
  width: 100%;
  height: 100%;
  padding: .6rem .5rem;
  border: 1px solid var(--rule);
  border-radius: .6rem;
  background: var(--page);
  line-height: 1.15;
  text-align: start;
}

.kinds button.unfound { border-style: dashed; background: none }
.kinds button:hover { border-color: var(--primary) }
.unfound .views { filter: saturate(.55); opacity: .6 }
.unfound b { font-weight: normal }
small { display: block; margin-top: .15rem; font-size: .85rem; color: var(--faded-ink) }

.views { position: relative; flex: none; width: 4.2rem }
.views :global(.portrait) { display: block; width: 3.4rem }
.views :global(.under-view) { position: absolute; right: 0; bottom: 0; width: 1.75rem }

.kind-page { width: min(48rem, 100vw - 1.5rem); max-width: none }
header { display: flex; justify-content: space-between; align-items: start }

.spread {
  display: grid;
  grid-template-columns: repeat(auto-fit, minmax(min(17rem, 100%), 1fr));
  gap: 1rem 2rem;
}

.spread > div { display: grid; align-content: space-between; gap: .75rem }

.double {
  display: flex;
  align-items: center;
  gap: .75rem;
  margin: 0;
  padding: .6rem .75rem;
  border-radius: .5rem;
  background: #ecdfc0;
  line-height: 1.3;
}

.double :global(.under-view) { flex: none; width: 3.5rem }
