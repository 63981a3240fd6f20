# Under the Right Tree

An autumn forest of invented mushrooms, drawn in HTML and SVG. Learn which trees and slopes they favor, turn each one over to tell it from its double, and work out where the rarest kind grows.

**Every species is invented. Never use this page to judge a real mushroom.**

It's written in Stet, whose pages are experimental. It has only been tried in Chromium. The smallest window that it fits is 320 by 200, which is what 1280 by 800 gives at 400% zoom.

## How to play

- **Roam** by dragging, with the arrow keys, or by choosing a spot on the map. A ring marks where you've walked, or the ground that you click or tap. The strip at the bottom reads the ground under the mouse, or else at the ring: whose roots reach it, which way it faces and how damp it is.
- **Choose a mushroom** to kneel at it. Answer the key's questions, and drag the cap up when the key asks what's underneath. A wrong name isn't written down, and you're sent back to the answer that was wrong.
- **Watch the notebook.** It pins each find and works out that kind's habits. Four old sayings each tie the rarest kind to a common one, so finding those narrows the purple ground on the map. Choose a saying to see the kind that it names.
- **Come back the next day,** since each kind has its own days after rain. Visit a find again on another day, and choose it, to narrow those down.
- **Kneel,** or zoom in, to see those that hide under the leaves, as the rarest always does.
- **Search here** to rake the ground round you and learn how many there are still to name. Finding nothing counts too: a find that isn't up tells you its days, and each kind's map hatches the ground where there's no more of it to find. The caption says when you've named every one.
- **Pick it,** once you've named it, to take it home. A cut stalk stands in its place until the next rain, and the Kinds tab counts what's in your basket.

The walk is saved in the browser. "Another forest" grows any of 9,999 from its number, each with its own hills, twelve species and key. Each has its own notebook too, which is as you left it when you come back.

## The rules that it keeps

The owner has settled these:

- A species may happen to look like a real one, as the first forest's Hermit’s Nodkin looks like the fly agaric. The page says that all are invented, and never says what's safe to eat.
- The map's shading may hint at a mushroom that she hasn't found, since a square is shaded if any mushroom in it stands on ground that fits. Leaving no mushroom out matters more than the hint.
- She can't start a forest afresh. Nothing erases a notebook.
- A mushroom that's seen again teaches her something. Choosing one that she has named notes today as a sighting, which rules out days after rain just as a find would. It's still one find, whose page gives the latest later day as “Last seen on day 4”. Walking past it, or kneeling nearby, notes nothing.
- Kneel and “Search here” go to the ring, at any zoom and right to the edge. A click on the ground puts the ring there, just as a tap does, and just moving the mouse never moves or hides it. The ring stays there through a drag, a pinch or the wheel for as long as it's in view. Otherwise those put it in the middle of the window, and the keys and the zoom buttons go on from where she had walked.
- Only “Search here” searches. It kneels her at the ring, and covers the five by five map squares round it, or fewer at the edge. For the rest of that day the ground is raked, outlined on the maps, and hides nothing. A search is saved in its own forest's notebook, once for each square and day.
- A kind's season is 0–1, 1–3 or 3–5 days after rain. Each find in searched ground tells of it, whenever she named it, unless its stalk stood there. One that was up rules out the seasons that don't include that day, and one that wasn't rules out those that do. Both reach the rarest through the saying about days. A search never makes a find, or changes its number or first day.
- A search clears a square for a kind, unless a mushroom was up in it that looks like that kind from above and is still unnamed. A square is crossed off once it's been cleared in each of the kind's remaining seasons, and old searches count afresh as she learns more. Crossing off doesn't change which squares are purple.
- A square that holds an unnamed mushroom of a kind is never crossed off for it. Nothing that she does loses a search, or brings back what was ruled out or crossed off.
- When she writes a name down, what comes of it is brought into view, wherever she had scrolled to: the whole message that it's wrong, or the find's heading.
- In any window from 320 by 200 up, she can see the forest, choose a mushroom, and reach every control and message. The close-up shows the whole mushroom, uncovered and over 75 pixels high. She may have to scroll down, but never sideways.
- Only a named mushroom can be picked. “Pick it” picks that one, and then walks on. From then on it isn't up, and a cut stalk stands in its place, which is seen standing or kneeling and can't be chosen.
- A picked mushroom never comes back before the next day on which it rains, and one that's picked in the rain waits for the rain after that. Then it comes up on its kind's days as the same find, and can be picked again. Picking loses no find or pin, and changes no find's number or first day.
- A stalk tells nothing of seasons on any day, for its own kind or the rarest. Searches that were already saved are read by this rule too, so an older notebook may have a season or a square open again.
- A search finds a picked mushroom missing. While the stalk stands, it says “You picked your Tinker’s Mizzle here.” in place of “Your Tinker’s Mizzle isn’t up today.” Each is said once for a kind, and both are said if another find of that kind there is missing and has no stalk.
- Pickings are saved in their own forest's notebook, and the Kinds tab counts them once there are any. A saved one is left out if the notebook doesn't have that mushroom as seen on that day, or it was already picked then.
- A picking isn't saved if the notebook already has a search from a later day, as it may when this tab is a day behind another. That search could have seen the mushroom up, and what it ruled out would come back. She gets no message about it.
- A saved picking whose day is out of range makes the journal unreadable, like any bad day.
- Forced colors aren't supported.

The owner left these open, and they were decided this way:

- A search's message keeps count as she names what's there. It shows while she's in the ground that she last searched, and not after that day or a reload.
- A window that's too small for the forest and the notebook to share has one column, which scrolls, with the controls above and below the forest. That's one under 560 by 448, under 640 by 280, or under 240 high. The wheel and a finger still move the forest, so she scrolls from outside it. Choosing a mushroom scrolls up to it, and the key is below.
- In any other window, the forest or the close-up grows if a long message or a flat cap needs the room. A window under 560 wide has the notebook below the forest, whichever way up it is.
- A search while she's already kneeling keeps her zoom.
- A search doesn't change “Last seen on day 4”, which is still the last day on which she chose the mushroom.
- A kind that she knows nothing about “May be up today”.
- “Up today” goes by a kind's days, however many of it she has picked.
- Picking a mushroom is seeing it, so it notes a sighting if today has none. A saved picking that was left out stays out, even if she then sees the mushroom on that day.
- Of two saved pickings with no rain between them, the earlier day's counts, whichever was saved first. A saved sighting is kept even if a stalk stood on its day.

## What's proved

These hold for every forest and every day. “A kind's days” are those that its season includes.

The forest and the key:

- A mushroom comes up only within reach of the roots of a tree of its partner kind, and only on the slope and in the dampness that it favors. Working out the slope and the dampness from the hills is only tested.
- Every kind has one of its days in any five days running.
- True answers to the key lead every mushroom to exactly one name, which is its own. Each kind is in the key just once, so a wrong answer can't lead to the right name.
- At each fork, both answers are about the feature that's asked about, and they don't overlap. The underside is asked about only once the kinds that are left look the same from above.
- No two species share a name or look the same all over. Every species has a double, which looks the same from above and differs underneath. These hold because each pair is checked as it's invented, and drawn again if it fails.
- The old sayings are true, and none names the rarest kind itself. The rarest is one of the guide's kinds, and all its mushrooms are of the sort that hide.

What the notebook keeps:

- A sighting is a mushroom that was written down on one of its kind's days. Every one counts, even if a stalk stood that day, and nothing else does.
- Each mushroom with a sighting is one find, however often it's seen again. Finds are numbered in the order found, and keep their first day. “Last seen” is a find's latest sighting, if that's on a later day.
- Writing down, searching, picking, waiting a day and setting out never lose a find, a sighting, a search or a picking, in any forest.
- Whatever is added goes in its own forest's notebook, unless it's there already. Setting out leaves every notebook as it was.

Picking:

- A picking goes in the notebook just when she saw the mushroom that day, and there's no search from a later day. Writing a mushroom down never picks it. Adding a picking or a search leaves the finds and sightings as they were.
- The basket has each saved picking once, unless the notebook doesn't have that mushroom as seen that day, or it was already picked then. So only a named mushroom is in the basket or has a stalk.
- A stalk stands from the day of a saved picking until the next day on which it rains. A mushroom is up just when it's one of its kind's days and it has no stalk. So once its picking is saved, it never comes back before the rain.

What the notebook works out:

- It never rules out a kind's real habit. Another find, sighting, search or picking never brings back what it had ruled out.
- A sighting rules out whatever it contradicts. A search rules out the seasons that don't fit whether a find in its ground was up, except that a stalk tells nothing. Both tell of their own kind, and of the rarest where a saying links the two. Nothing else rules anything out.
- If all that her searches met of a kind was stalks, the notebook says of its habits just what it would had she never searched. For the rarest, the same has to be so of the kind that the saying about days names.
- A kind is “Up today”, “May be up today” or “Not up today” as all, some or none of its remaining seasons include the day. So it's “Up today” only on one of its days, and never “Not up today” on one. That takes no account of what she has picked.
- A kind's purple squares include every one that holds a mushroom of that kind. A square is purple just when the ground fits the notebook at its middle, or where a mushroom of any kind grows in it. Another find or sighting never adds one.

Searching:

- A search covers the five by five squares round the place that it's given, less any past the edge. One that's off the map covers none. The raked ground is just what that day's searches cover. Which place “Search here” gives it, and what its message counts, are only tested.
- A square is crossed off for a kind just when, in each of the kind's remaining seasons, a search found no unnamed mushroom up there that looks like it from above.
- A square that holds an unnamed mushroom of a kind is never crossed off for it. No later find, sighting, search or picking opens a square again.
- The share that's been searched is rounded down, and comes to 100% only when every mushroom of the kind has been named.

## What's only tested

The proofs stop at the rules. They say nothing of the page's words, what it draws or hides, what its buttons do, or whether the browser saves the result. They'd also hold of a forest with no mushrooms, or one that never finished growing. So these are only tested:

- The page says that its species are invented, while roaming, while naming and on each kind's page.
- Every trait that the key asks about can be seen. `test/by_eye.py` reads all seven features from the pixels of sixteen close-ups, which have every mark on every shape, every texture in every tint, and all six colors. It does so at one window size, and page tests see that nothing covers the mushroom at about thirty.
- The sketch on an answer in the key shows the trait that it names. `test/sketches_by_eye.py` reads all 25 from their pixels, at one window size. The other small pictures share that drawing, and are checked only by their class names.
- Each kind of tree can be told by sight. `test/trees_by_eye.py` reads the crown's color and shape, and the fallen leaves' shape, from the pixels of one tree of each kind in the first view. The other trees are checked only by their class names.
- Each question's words suit its answers, in two forests that between them ask all seven. The key won't take an answer about the underside until the cap has been tilted, and a wrong name isn't written down.
- The page draws what the rules work out. Tests read back where the mushrooms, fallen leaves, pins and shading are, with a notebook that's full too, and compare the painted slopes with the real ones.
- Choosing a named mushroom notes a sighting, by a click, a tap or a key, and nothing else that's tried does. The page shows the result at once.
- Kneel and “Search here” go to the ring. That's tried at four window sizes, on random zooms and spots, with the mouse crossing the forest in between. The same random steps by mouse and by finger leave the ring in the same place. `test/ring_by_eye.py` finds it in the pixels on each kind of tree, standing and with the whole forest shown.
- What comes of writing a name down is in sight, after random scrolling in seven windows, some with reduced motion and some without.
- Nothing over the forest or the close-up is cut off or covered in twenty windows from 320 by 200 up, with the longest message and three shapes of cap. A newcomer plays by mouse in four of the smallest, and seven phones and desktops have their layout pinned. The tests set the window's size, and not the browser's zoom.
- “Search here” works by mouse, by touch and by keyboard, and no other control that's tried saves a search. At 360 by 700 and 1280 by 800, neither it nor its message covers a button or the strip, though like those they float over the forest and its mushrooms. The message is marked for a screen reader, but none has been tried.
- “Pick it” shows only on a named mushroom's page, and works by touch and by keyboard at 360 by 700 and 1280 by 800. Neither a click, a tap nor a key chooses a stalk. `test/stalk_by_eye.py` tells one stalk from its mushroom by their pixels, at both sizes.
- The page gives the rules the notebook that's open, and shows their raked ground, hatching, shares, seasons, stalks and basket. The rules are also compared with slow models, on random walks in five forests, and with pickings in three.
- Hatched, purple and untouched ground can be told apart. `test/map_by_eye.py` reads eight places from the map's pixels, at two window sizes.
- With every mushroom named and picked, and 2,000 searches saved, another takes under a second, as `test/search_speed.py` times it. With 120,000, near what the browser can store, it took about two seconds when that was tried by hand.
- Each forest has a hunt in it: twelve kinds, four sayings, three of the rarest, more of every other kind, and doubles under different trees. The gate checks 21 forests, and `slow/every_forest.sh` checks all 9,999.
- A saved find goes on meaning the same mushroom, which was up on the same days. The gate pins the first forest for all 99,999 days, and 30 others for 100 days. `slow/every_forest.sh` pins all 9,999 for 100 days.
- The shading really does shrink as the clues come in, to under a tenth of the map in the three forests that are tried.
- She's told that her notebooks couldn't be read just when the page has opened without them, on a phone too. The notice is marked as an alert, but no screen reader has been tried.
- Panning, zooming, tilting, saving, two tabs at once and small screens. The arrow keys can read the ground right to the forest's edge, and a tap on a mushroom does nothing but kneel.

## Saved journals

These are checked as the page runs: a saved find or sighting is left out if there's no such mushroom, or that wasn't one of its kind's days, and a saved search is left out if it's off the map. A saved journal that can't be read, even for one day that's out of range, isn't repaired. She starts a new one, and a notice says so until she dismisses it or reloads. Her next save sets the old text aside under the key `journal.unread`, so a reload before that brings the notice back. A tab that's already open keeps the notebooks that it has, and shows no notice.

The browser can still lose finds, sightings, searches and pickings. One that's killed may forget its last minute, and if two tabs save within a few milliseconds, one change may be lost. A version of the page from before searching or picking opens the journal, but drops its searches or pickings when it saves.

## Working on it

    stet run --watch                  # serves it, and shows each change that you save
    stet prove --thorough
    stet test --thorough --scripts    # needs Chromium, and Python 3 for the scripts in test/
    slow/every_forest.sh              # takes two or three minutes

In site/src, rules/ has the forest, the key, searching, picking, the notebook's reasoning and the saved journal, with their claims. art/ turns those into shapes, state/ has the vars, and views/ has the markup. A saved find, sighting or picking is only a mushroom's number and a day, and a search is only a square and a day, so a change to how forests grow, or to when it rains, would spoil people's notebooks. The fingerprints in rules/forest.tests warn of that.

It uses Stet's look, icons, dialog, tabs, toasts, extra/tree_view, extra/gestures and the buttons of extra/zoomable. It leaves out these parts:

- extra/zoomable's frame. Its zoom is measured from the whole picture, where this page needs standing and kneeling heights that suit the screen, and has to know which ground is in view and under the pointer.
- widgets/shortcuts, since extra/gestures already reads the arrows and the zoom keys, and the only other key is Escape.
- widgets/toasts for a search's message, which belongs beside its button and keeps count as she names what's there.
- extra/data_table, since the field guide is twelve pictures in fixed pairs, with nothing to sort or filter.
