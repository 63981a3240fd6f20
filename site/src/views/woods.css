#woods {
  position: absolute;
  inset: 0;
  overflow: clip;
  cursor: grab;
  touch-action: none;
  user-select: none;
  outline: none;
}

#woods.dragging { cursor: grabbing }

#woods:focus-visible::after {
  content: "";
  position: absolute;
  inset: 0;
  border: 3px solid var(--gold);
  pointer-events: none;
}

.world { position: absolute; max-width: none; will-change: translate }

/* Kneeling takes her under the branches. */
#woods :global(.crowns) { pointer-events: none; transition: opacity .5s }
#woods.kneeling :global(.crowns) { opacity: .14 }
