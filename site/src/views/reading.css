.roots { fill: none; stroke: #fff6dc; stroke-linecap: round; pointer-events: none }
.roots > g { animation: appear .35s }
.roots path { stroke-opacity: .3; stroke-width: 1.6 }
.roots circle { stroke-opacity: .8; stroke-width: 2; stroke-dasharray: 1 7 }

.reading { display: flex; flex-wrap: wrap; gap: .1rem 1.1rem; margin: 0; list-style: none }
.reading li { display: flex; align-items: center; gap: .4rem; margin: 0 }
.reading :global(svg) { flex: none; color: var(--gold) }
.promising, .reading .promising :global(svg) { color: #e2c4ff }
