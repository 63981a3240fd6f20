.wet { fill: var(--wet) }
.moist { fill: var(--moist) }
.dry { fill: var(--dry) }
.shaded { fill: var(--shade); fill-opacity: .24 }
.deep-shade { fill: var(--shade); fill-opacity: .07 }
.full-sun { fill: #ffdf7e; fill-opacity: .09 }

.contours { fill: none; stroke: #3a2c10; stroke-opacity: .11; stroke-width: 1.5 }

.bank { fill: #2f4428; fill-opacity: .6 }
.water { fill: #5896a0 }
.current { fill: #83babc }
