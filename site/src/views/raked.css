.raked { fill: url(#furrows) }
.turned-earth { fill: #5a3a1a; fill-opacity: .22 }
.furrow { fill: none; stroke: #2a1c0e; stroke-opacity: .34; stroke-width: 1.6 }
.ridge { fill: none; stroke: #fff0c8; stroke-opacity: .2; stroke-width: 1.2 }
.heaped-edge { fill: none; stroke: #3a2610; stroke-opacity: .5; stroke-width: 3; stroke-linecap: round }
