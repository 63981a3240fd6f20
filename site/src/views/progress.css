.progress { --outline: 4px; margin: auto 0 0 }
svg { display: block; width: 100% }
figcaption { margin-top: .3rem; text-align: center; font-size: .875rem; color: var(--faded-ink) }

.twig { fill: none; stroke: var(--faded-ink); stroke-width: 1.3; stroke-linecap: round }
.twig, .ending { transition: opacity .3s, stroke-width .3s }
.taken { stroke: var(--primary); stroke-width: 3.5 }
.ruled-out { opacity: .2 }
