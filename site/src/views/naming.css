.naming {
  display: flex;
  flex: 1 0 auto;
  flex-direction: column;
  gap: .8rem;
  padding-top: .7rem;
  border-top: 1px solid var(--rule);
}

.leads { display: grid; grid-template-columns: repeat(2, minmax(0, 1fr)); gap: .6rem }

.lead {
  display: flex;
  flex-direction: column;
  align-items: center;
  justify-content: start;
  gap: .5rem;
  padding: .9rem .5rem .7rem;
  border: 1px solid var(--rule);
  border-radius: .7rem;
  background: var(--page);
  box-shadow: 0 1px 2px #5b3f1422;
  font-size: 1.0625rem;
  line-height: 1.2;
  text-align: center;
  transition: border-color .15s, translate .15s;
}

.lead:enabled:hover { border-color: var(--primary); translate: 0 -2px }
.lead:disabled { opacity: .5 }
.sketches { display: flex; justify-content: center; gap: .2rem; width: 100% }

.slip, .nudge { margin: 0; padding: .55rem .8rem; border-radius: .5rem; line-height: 1.3 }
.slip { background: #f5d5c2; scroll-margin: .5rem }
.nudge { background: #f6e3a9 }

.trail { margin: 0; padding: 0; list-style: none; font-size: .9375rem; line-height: 1.25 }

.trail li {
  display: flex;
  justify-content: space-between;
  align-items: baseline;
  gap: .75rem;
  margin: 0;
  padding: .35rem 0;
}

.trail li { border-top: 1px dotted var(--rule); color: var(--faded-ink) }
.trail b { color: var(--ink) }
