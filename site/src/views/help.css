.help { width: min(36rem, 100vw - 1.5rem); max-width: none }
header { display: flex; justify-content: space-between; align-items: center }
p { line-height: 1.35 }

ul { display: flex; gap: .6rem; margin-block: .5rem 1rem; padding: 0; list-style: none }

li {
  flex: 1;
  margin: 0;
  text-align: center;
  font-size: .875rem;
  font-style: italic;
  color: var(--faded-ink);
}

svg { display: block; width: 100%; max-height: 5.5rem }

.swatch { border-radius: .4rem }
.wet { background: var(--wet) }
.moist { background: var(--moist) }
.dry { background: var(--dry) }
.shade { fill: var(--shade); fill-opacity: .24 }
