.section { display: flex; flex-direction: column; gap: .5rem; margin: 0; padding: 0 }

footer { display: flex; align-items: baseline; gap: 1rem; margin-top: auto; font-size: .9375rem }
footer span { margin-right: auto; font-style: italic; color: var(--faded-ink) }
