.wet { fill: var(--wet) }
.moist { fill: var(--moist) }
.dry { fill: var(--dry) }
.shaded { fill: var(--shade); fill-opacity: .24 }
.deep-shade { fill: var(--shade); fill-opacity: .07 }
.full-sun { fill: #ffdf7e; fill-opacity: .09 }

.contours, .bank, .water, .current { fill: none }
.contours { stroke: #3a2c10; stroke-opacity: .1; stroke-width: 1.5 }
.bank { stroke: #2f4428; stroke-opacity: .55; stroke-width: 54 }
.water { stroke: #5f9ba3; stroke-width: 38 }
.current { stroke: #8fc3c2; stroke-width: 16 }
