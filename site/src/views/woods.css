/* stage.css says which of its rows are the forest's. */
#woods {
  position: absolute;
  grid-row: forest;
  inset: 0;
  overflow: clip;
  cursor: grab;
  touch-action: none;
  user-select: none;
  outline: none;
}

#woods.dragging { cursor: grabbing }

#woods:focus-visible::after {
  content: "";
  position: absolute;
  inset: 0;
  border: 3px solid var(--gold);
  pointer-events: none;
}

.picture { position: absolute; transform-origin: 0 0; will-change: transform }
.picture > svg { position: absolute; width: 100%; height: 100%; isolation: isolate }

/* Kneeling takes her under the branches. */
.crowns { transition: opacity .5s }
.kneeling .crowns { opacity: .14 }
