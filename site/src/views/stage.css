.stage { position: relative; overflow: clip; background: var(--wet) }

.top, .bottom {
  position: absolute;
  display: flex;
  gap: .5rem;
  pointer-events: none;
}

.top { inset: .75rem .75rem auto; justify-content: space-between; align-items: start }
.bottom { inset: auto 4rem .75rem .75rem }
.top > :global(*) { pointer-events: auto }
