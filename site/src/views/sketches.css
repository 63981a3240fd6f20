.portrait, .trait { --outline: 3px }
.trait { flex: 0 1 4.25rem; min-width: 0; height: 4.25rem }

/* A sketch of a texture shouldn't suggest a color, nor the other way round. */
.only-texture { filter: grayscale(1) }
.only-tint :global(path) { display: none }

.plate {
  display: grid;
  grid-template-columns: 8rem 6.5rem;
  justify-content: center;
  align-items: center;
  gap: .5rem 1.5rem;
  margin: 0;
}

.plate .portrait { --outline: 1.6px }
figcaption { grid-column: 1 / -1; margin: 0 -3rem; text-align: center; font-size: .9375rem; color: var(--faded-ink) }
