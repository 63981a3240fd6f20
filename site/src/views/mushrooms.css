.mushroom { --outline: 5px; cursor: pointer; outline: none }
.halo { fill: url(#halo); stroke: transparent; stroke-width: 2 }
.soil { fill: #2a1c0e; fill-opacity: .5 }
.growth { transition: scale .2s }

.cut-stalk { pointer-events: none }
.cut-stalk .soil { fill-opacity: .75 }
.stump, .cut { stroke: #33200f; stroke-width: 1.2; stroke-linejoin: round }
.stump { fill: url(#stem-light) }
.cut { fill: #fffdf5 }

.tag rect { fill: var(--page); stroke: var(--ink); stroke-width: .8 }

.tag text {
  fill: var(--ink);
  font-size: 10.5px;
  font-style: italic;
  text-anchor: middle;
  text-rendering: geometricPrecision;
}

.mushroom:hover .growth, .mushroom:focus-visible .growth { scale: 1.18 }
.mushroom:focus-visible .halo { stroke: #fff }

@media (prefers-reduced-motion: no-preference) {
  .growth { animation: sprout .6s cubic-bezier(.3, 1.5, .5, 1) }
}

@keyframes sprout { from { scale: 0 } }
