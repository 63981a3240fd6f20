# Under the Right Tree

An autumn forest of invented mushrooms, drawn in HTML and SVG. Learn which trees and slopes they favor, turn each one over to tell it from its double, and work out where the rarest kind grows.

**Every species is invented. Never use this page to judge a real mushroom.**

It's written in Stet, whose pages are experimental. It has only been tried in Chromium.

## How to play

- **Roam** by dragging, with the arrow keys, or by choosing a spot on the map. The strip at the bottom reads the ground: whose roots reach it, which way it faces and how damp it is.
- **Choose a mushroom** to kneel at it. Answer the key's questions, and drag the cap up when the key asks what's underneath. A wrong name isn't written down, and you're sent back to the answer that was wrong.
- **Watch the notebook.** It pins each find and works out that kind's habits. Four old sayings each tie the rarest kind to a common one, so finding those narrows the purple ground on the map.
- **Come back the next day,** since each kind has its own days after rain. **Kneel,** or zoom in, to see those that hide under the leaves, as the rarest always does.

The walk is saved in the browser. "Another forest" grows any of 9,999 from its number, each with its own hills, twelve species and key, and starts an empty notebook.

## The rules that it keeps

These are proved, for every forest and every day:

- A mushroom comes up only within reach of the roots of a tree of its partner kind, and only on the slope and in the dampness that it favors. Working out the slope and the dampness from the hills is only tested.
- True answers to the key lead every mushroom to exactly one name, which is its own. No two species share a name or look the same all over.
- Every species has a double, which looks the same from above and differs underneath.
- The old sayings are true. Whatever has been found, the notebook never rules out a kind's real habit, and another find never brings back something that it had ruled out.
- The squares that the map picks out for a kind include every place where that kind grows.

These are only tested:

- The page says that its species are invented, both while roaming and while naming.
- The page draws what the rules work out. Tests read back where the mushrooms, pins and shading are, compare the painted slopes with the real ones, and name all twelve kinds of the first forest from their drawings alone.
- The key asks only about what's drawn, leaves the underside for last, and won't take an answer about it until the cap has been tilted.
- Each forest has a hunt in it: twelve kinds, four sayings, three of the rarest, more of every other kind, and doubles under different trees. `slow/every_forest.sh` checks all 9,999.
- Every kind comes up in any five days running, and the shading shrinks as the clues come in.
- Panning, zooming, tilting, saving, two tabs at once and small screens.

Nothing checks that an invented name or look isn't also a real mushroom's, and some will resemble one.

## Working on it

    stet run --watch                  # serves it, and shows each change that you save
    stet prove --thorough
    stet test --thorough --scripts    # the page tests need Chromium
    slow/every_forest.sh              # takes about a minute

In site/src, rules/ has the forest, the key and the notebook's reasoning, with their claims. art/ turns those into shapes, state/ has the vars, and views/ has the markup. A saved find is only a mushroom's number and a day, so a change to how forests grow would spoil people's notebooks. A test pins the first forest to warn of that.

It uses Stet's look, icons, dialog, tabs, extra/tree_view, extra/gestures and the buttons of extra/zoomable. It leaves out these parts:

- extra/zoomable's frame. Its zoom is measured from the whole picture, where this page needs standing and kneeling heights that suit the screen, and has to know which ground is in view and under the pointer.
- widgets/shortcuts, since extra/gestures already reads the arrows and the zoom keys, and the only other key is Escape.
- extra/data_table, since the field guide is twelve pictures in fixed pairs, with nothing to sort or filter.
