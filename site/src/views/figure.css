.figure { stroke-linejoin: round }

/* A small drawing sets --outline, to get a heavier line. */
.edge { stroke: #33200f; stroke-width: calc(2 * var(--outline, 1.3px)) }
.stem { fill: url(#stem-light); stroke: #4a3318; stroke-width: var(--outline, 1.3px) }
.fibers { fill: none; stroke: #a98b58; stroke-opacity: .4; stroke-width: .8; stroke-linecap: round }
.skin { fill: var(--skin) }

.marks-spotted { fill: var(--mark) }
.marks-banded, .marks-streaked { fill: none; stroke: var(--mark); stroke-opacity: .85 }
.marks-banded { stroke-width: 4 }
.marks-streaked { stroke-width: 2.2; stroke-linecap: round }

.tint-cream { --flesh: #f7e9be; --groove: #ab8a48 }
.tint-pink { --flesh: #f7b2b8; --groove: #b5506a }
.tint-sooty { --flesh: #77727c; --groove: #221e27 }

.flesh { fill: var(--flesh); stroke: var(--groove); stroke-width: 1.5 }
.texture-pores, .texture-teeth { fill: var(--groove) }
.texture-gills, .texture-ripples { fill: none; stroke: var(--groove); stroke-linecap: round }
.texture-gills { stroke-width: 2 }
.texture-ripples { stroke-width: 3.4 }
