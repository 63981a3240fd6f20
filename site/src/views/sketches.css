.portrait, .trait { --outline: 3px }
.trait { flex: 0 1 4.25rem; min-width: 0; height: 4.25rem }

/* A sketch of a texture shouldn't suggest a color, nor the other way round. */
.only-texture { filter: grayscale(1) }
.only-tint :global(path) { display: none }

.plate {
  display: grid;
  grid-template-columns: 1fr minmax(0, 10rem) minmax(0, 7.5rem) 1fr;
  align-items: center;
  gap: .5rem 1rem;
  margin: 0;
}

.plate .portrait { --outline: 1.6px; grid-column: 2 }

figcaption {
  grid-column: 1 / -1;
  text-align: center;
  font-size: .9375rem;
  line-height: 1.3;
  color: var(--faded-ink);
}

/* On a phone, the button below the plate has to stay in sight. */
@media (max-width: 50rem), (max-height: 30rem) {
  .plate { grid-template-columns: 1fr 5.5rem 4.5rem 1fr; row-gap: .2rem }
}
