.map { margin: 0 }

.sheet {
  position: relative;
  overflow: clip;
  border-radius: .4rem;
  box-shadow: 0 0 0 1px #5b3f1455, 0 2px 5px #5b3f1433;
}

.chart { display: block; width: 100%; cursor: crosshair; will-change: transform }

.veil { fill: var(--page); fill-opacity: .55 }
.tree { fill: var(--middle); fill-opacity: .85 }

.shading { opacity: .62; animation: appear .8s }
.rim { stroke: var(--hunch); stroke-width: 22 }
.wash, .open { fill: #c9a0ff }
.faint { opacity: .25 }
.left { opacity: .8 }

.hatched { fill: url(#hatching) }
.rubbed-out { fill: var(--page); fill-opacity: .45 }
.hatch { stroke: var(--ink); stroke-opacity: .85; stroke-width: 9 }

.searched-today { fill: none; stroke: var(--primary); stroke-width: 16; stroke-linecap: square }

.pin { stroke: var(--ink); stroke-width: 9; stroke-linejoin: round }
.stalk { fill: #fffaea }
.head { fill: var(--skin) }

.viewfinder {
  position: absolute;
  border: 1.5px solid var(--ink);
  border-radius: 3px;
  pointer-events: none;
  will-change: left;
}

.legend {
  display: flex;
  flex-wrap: wrap;
  gap: 0 .9rem;
  margin: .3rem 0 0;
  padding: 0;
  list-style: none;
  font-size: .75rem;
  line-height: 1.25;
  color: var(--faded-ink);
}

.legend li { display: flex; align-items: center; margin: 0 }
.legend svg { width: 1em; height: 1em; margin-right: .4em }
.dot { width: .7em; height: .7em; margin-right: .4em; border-radius: 50%; background: var(--middle) }

figcaption { margin-top: .2rem; font-size: .875rem; line-height: 1.25; color: var(--faded-ink) }

.swatch {
  display: inline-block;
  width: .75em;
  height: .75em;
  margin-right: .4em;
  border: 1.5px solid var(--hunch);
  border-radius: 50%;
  background: #c9a0ff;
}
