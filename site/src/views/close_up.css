.close-up {
  --least-height: 6.125rem;
  position: relative;
  grid-row: 1 / -1;
  display: grid;
  grid-template:
    "header" auto
    "specimen" minmax(var(--least-height), 1fr)
    "footer" auto
    / minmax(0, 1fr);
  padding: .75rem;
  background: radial-gradient(60% 55% at 50% 42%, #fff0b866, #2a1a0888);
  backdrop-filter: blur(14px);
}

/* The least height keeps the mushroom over 75 pixels high, and a flat cap makes a shorter one. */
.close-up:has(:global(.shape-flat)) { --least-height: 7.75rem }

header, footer { z-index: 1; display: flex; align-items: center; gap: .5rem 1rem }
header { grid-area: header; justify-content: space-between; align-items: start }
header button { flex: none }
footer { grid-area: footer; justify-self: center; width: min(100%, 26rem) }
label { flex: 1; gap: 0; font-size: .875rem; font-weight: normal; color: inherit }

input {
  --primary: var(--gold);
  --primary-text: var(--gold);
  --ring: var(--gold);
  width: 100%;
  accent-color: var(--gold);
}

.specimen {
  --outline: .9px;
  position: absolute;
  grid-area: specimen;
  width: 100%;
  height: 100%;
  overflow: visible;
  cursor: ns-resize;
  touch-action: none;
  user-select: none;
}

/* Night falls round the rarest kind, once it has been named. */
.enchanted { background: radial-gradient(45% 45% at 50% 42%, #b79cff99, #120c33f0) }
.enchanted :global(.bed) { filter: brightness(.5) saturate(.7) }

@media (prefers-reduced-motion: no-preference) {
  .close-up { animation: appear .6s }
  .specimen { animation: approach .6s cubic-bezier(.2, .7, .3, 1) }
}

@keyframes approach { from { translate: 0 25%; scale: .7 } }

@media (max-width: 50rem), (max-height: 30rem) {
  .close-up { padding: .5rem }
  label { font-size: .75rem }

  /* The picture's margins go under the controls, and the mushroom never does. */
  .specimen { top: -7%; height: 120% }
}

/* Where app.css makes the page one column, the mushroom and its button come first, and the reading
   goes below them. */
@media (width < 35rem) and (height < 28rem), (width < 40rem) and (height < 17.5rem), (height < 15rem) {
  .close-up {
    grid-template:
      "back specimen" min(100dvh - 4.5rem, 11rem)
      "footer footer" auto
      "reading reading" auto
      / auto minmax(0, 1fr);
    align-items: start;
  }

  header { display: contents }
  header button { grid-area: back }
  header :global(.reading) { z-index: 1; grid-area: reading; margin: .5rem auto 0 }
}
