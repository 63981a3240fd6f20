@import "stet/look";

@palette { color: #9c3d1b; gray: warm }

:root {
  --font-sans: "Iowan Old Style", "Palatino Linotype", Palatino, Georgia, serif;
  --font-heading: var(--font-sans);
  --font-size: 1rem;

  --paper: #f6eedb;
  --page: #fdf9ee;
  --ink: #33261a;
  --faded-ink: #6a5740;
  --rule: #d9c9a5;
  --gold: #f3cf72;
  --hunch: #6b2fb3;

  --background: var(--paper);
  --popover: var(--paper);
  --foreground: var(--ink);
  --border: var(--rule);

  --wet: #5c8246;
  --moist: #99964b;
  --dry: #cfb26e;
  --shade: #0c3350;
}

.tree-birch { --dark: #c9961c; --middle: #ebbd30; --light: #f9dc62; --glint: #fff0a6; --bark: #f1ead9 }
.tree-beech { --dark: #b4561a; --middle: #df7d22; --light: #f4a444; --glint: #ffcb7a; --bark: #7d766e }
.tree-maple { --dark: #86201f; --middle: #bb3328; --light: #e05a3a; --glint: #f68d5e; --bark: #4b352e }
.tree-oak { --dark: #5c4518; --middle: #8b6a1f; --light: #b48f30; --glint: #d8b755; --bark: #3d2c20 }
.tree-pine { --dark: #16392f; --middle: #275843; --light: #46805a; --glint: #6fa070; --bark: #7a4429 }

.tone-0 { fill: var(--dark) }
.tone-1 { fill: var(--middle) }
.tone-2 { fill: var(--light) }

.color-scarlet { --skin: #d92c26; --mark: #fff4dc }
.color-amber { --skin: #f2a01c; --mark: #7a3a10 }
.color-violet { --skin: #9053c4; --mark: #f6e6ff }
.color-blue { --skin: #2f93d1; --mark: #e8f8ff }
.color-ivory { --skin: #f6efdc; --mark: #8c6a44 }
.color-brown { --skin: #7b4a2b; --mark: #f0d9ac }

h2 { margin: 0; font-size: 1.35rem; line-height: 1.2 }
h2[tabindex] { outline: none }

.eyebrow {
  margin: 0 0 .15rem;
  font-size: .75rem;
  letter-spacing: .09em;
  text-transform: uppercase;
  color: var(--faded-ink);
}

/* Words and buttons that float over the forest. */
.plaque {
  padding: .45rem .85rem;
  border: 0;
  border-radius: .7rem;
  background: #211a10e0;
  color: #fbf3df;
}

button.plaque { height: auto; min-height: 2.5rem }
button.plaque:hover { background: #45341c }

button.gold { height: 2rem; min-height: 0; border: 0; background: var(--gold); color: var(--ink) }
button.gold:hover { background: #ffe29a }

@keyframes appear { from { opacity: 0 } }

@media (max-width: 50rem), (max-height: 30rem) {
  .plaque { padding: .35rem .6rem; font-size: .8125rem }
  button.plaque, button.gold { font-size: .875rem }
  h2 { font-size: 1.2rem }
}
