.bed-wet { --floor: var(--wet) }
.bed-moist { --floor: var(--moist) }
.bed-dry { --floor: var(--dry) }
.earth { fill: color-mix(in srgb, var(--floor) 55%, #1d1608) }
.moss { fill: color-mix(in srgb, var(--floor) 75%, #1d1608) }
.bed path { stroke: #2a1a08; stroke-opacity: .3; stroke-width: .8; stroke-linejoin: round }
.shadow { fill: #140e04; fill-opacity: .35 }

.firefly { fill: url(#firefly) }

@media (prefers-reduced-motion: no-preference) {
  .firefly { animation: wander 3.5s ease-in-out infinite alternate }
}

@keyframes wander { to { translate: 6px -16px; opacity: .15 } }
