.almanac { display: flex; align-items: center; gap: .6rem; padding-block: .3rem; padding-right: .3rem }
.almanac > :global(svg) { flex: none; color: var(--gold) }
.almanac p { margin: 0; line-height: 1.15 }
.almanac span { margin-left: .25rem }

/* It covers the same rows of the stage as the woods do. */
.sky {
  position: absolute;
  grid-row: forest;
  inset: 0;
  container-type: size;
  overflow: clip;
  pointer-events: none;
  background: radial-gradient(120% 120% at 40% 45%, transparent 50%, #1c0f0655);
}

.sky.raining { background: #27457038 }
.drop, .leaf { display: none; position: absolute; top: -3rem }
.drop { width: 1.5px; height: 2.4rem; background: linear-gradient(transparent, #e4f1ffcc) }
.leaf svg { width: 1.5rem; fill: var(--light) }

@media (prefers-reduced-motion: no-preference) {
  .sky { animation: dawn .9s ease-out }
  .drop { display: block; animation: rain .8s linear infinite }
  .leaf { display: block; animation: drift 19s linear infinite }
  .leaf svg { animation: flutter 2.6s ease-in-out infinite alternate; animation-delay: inherit }
}

@keyframes dawn { from { background-color: #141a36cc } }
@keyframes rain { from { rotate: 6deg } to { rotate: 6deg; translate: -10cqh calc(100cqh + 4rem) } }
@keyframes drift { to { translate: 14cqw calc(100cqh + 5rem) } }

@keyframes flutter {
  from { transform: translateX(-1.5rem) rotate(-50deg) }
  to { transform: translateX(1.5rem) rotate(70deg) scaleX(.5) }
}
