main {
  display: grid;
  grid-template: minmax(0, 1fr) / minmax(0, 1fr) clamp(22rem, 30vw, 29rem);
  height: 100dvh;
}

.notebook {
  z-index: 1;
  display: flex;
  flex-direction: column;
  gap: .75rem;
  padding: 1.1rem 1.4rem;
  overflow-y: auto;
  background: var(--paper);
  box-shadow: -2px 0 18px #1a120866, inset 14px 0 18px -14px #6b4a1e66;
}

header { padding-bottom: .75rem; border-bottom: 1px solid var(--rule) }
h1 { font-size: 1.75rem; font-style: italic; line-height: 1.1 }
header p { margin: .3rem 0 0; font-size: .875rem; line-height: 1.3; color: var(--faded-ink) }

@media (max-width: 46rem) and (orientation: portrait) {
  main { grid-template: 52dvh minmax(0, 1fr) / minmax(0, 1fr) }
  .notebook { padding: .75rem 1rem }
  h1 { font-size: 1.3rem }
}
