# Under the Right Tree

This page is an autumn forest of invented mushrooms, drawn in HTML and SVG. You learn which trees and slopes they favor, turn each one over to tell it from its double, and work out where the rarest kind grows.

**Every species is invented. Never use this page to judge a real mushroom.**

## Make a first find

Run this in the project's top folder, and open the address that it prints. You need Stet, and node 22.15 or later. Stet's pages are experimental, and this one has only been tried in Chromium.

    stet run --watch

1. Click the ivory mushroom in the middle of the forest, beside the red maple.
2. The key asks about its cap. Answer “Rounded”, and then “Plain”.
3. Click “Turn it over”, and answer “Ripples”.
4. Click “Write it in the notebook”. Find 1 is a Poacher’s Mizzle, and the notebook says that it grows “Under maple”.
5. Click “Walk on”. The map now has a pin for it.

From there, roam by dragging, with the arrow keys, or by choosing a spot on the map. Four old sayings each tie the rarest kind to a common one, so finding those narrows the purple ground on the map. Choose a saying to see the kind that it names, and use “Next day” to wait for it.

## The rules

“She” is the walker, who is whoever is playing.

### The forest

- “Another forest” grows any of 9,999 forests from its number. Each has its own hills, twelve species and key.
- A species may happen to look like a real one, as the first forest's Hermit’s Nodkin looks like the fly agaric. The page says that all are invented, while she roams, while she names and on each kind's page. It never says what's safe to eat.
- A kind's **season** is 0–1, 1–3 or 3–5 days after rain. The page calls this its days. A mushroom is **up** when it's in season and has no stalk.
- Some mushrooms hide under the leaves until she kneels or zooms in. The rarest always does.

### The ring and the strip

- The **ring** marks where she has walked, or the ground that she clicks or taps. Just moving the mouse never moves or hides it.
- Kneel and “Search here” go to the ring, at any zoom and right to the edge.
- After a click or a tap, the ring stays there when the day changes. It also stays through a drag, a pinch or the wheel, for as long as it's in view. Otherwise those three put it in the middle of the window.
- The keys, the zoom buttons and stepping back from a mushroom all forget a click or a tap, and go on from where she had walked. The arrow keys can take the ring right to the forest's edge.
- The **strip** says whose roots reach the ground, which way it faces and how damp it is. It reads the ground under the mouse, or else at the ring. It keeps its last reading when the mouse leaves the forest.

### Naming

- She chooses a mushroom, by a click, a tap or a key, to kneel at it and answer the key's questions. One about the underside can't be answered until she has tilted the cap, by dragging it up or with the controls.
- A right name makes the mushroom a **find**, which is pinned on the map. A wrong name isn't written down, and she's sent back to the answer that was wrong.
- Either way, what comes of it is brought into view, wherever she had scrolled to. That's the find's heading, or the whole message that the name is wrong.
- Naming a mushroom, choosing it again or picking it notes a **sighting**, once a day. Walking past it, kneeling nearby or searching notes none.
- A mushroom that's seen again is still one find. Its page gives the latest later sighting, as in “Last seen on day 4”.

### Picking

- Only a named mushroom can be picked. “Pick it” picks that one, and then walks on. The Kinds tab counts her pickings once there are any.
- A cut **stalk** stands in its place until the next day on which it rains, so one that's picked in the rain waits for the rain after that. A stalk is seen standing or kneeling, and can't be chosen.
- The mushroom then comes up in its season as the same find, and can be picked again. Picking loses no find or pin, and changes no find's number or first day.
- A picking isn't saved if the notebook already has a search from a later day, as it may when this tab is a day behind another. That search could have seen the mushroom up, and what it ruled out would come back. She gets no message about it.

### Searching

- Only “Search here” searches. It kneels her, or keeps her zoom if she's already kneeling, and covers the five by five map squares round the ring, or fewer at the edge.
- For the rest of that day the ground is raked, outlined on the maps, and hides nothing. A search never makes a find, or changes its number or first day.
- Its message counts what's still to name there, and keeps count as she names them. It shows while she's in the ground that she last searched, and not after that day or a reload.
- For a find that's missing, the message adds “You picked your Tinker’s Mizzle here.” if its stalk stands, and otherwise “Your Tinker’s Mizzle isn’t up today.” Each is said once for a kind, and a kind with two finds there may get both.

### What the notebook works out

- A sighting rules out the habits that don't fit its ground or its day.
- Each find in searched ground tells of its kind's season, whenever she named it. One that was up rules out the seasons that don't include that day, and one that wasn't rules out those that do. One whose stalk stood there tells nothing, on any day.
- What she learns of a kind reaches the rarest too, as far as a saying ties them.
- A kind is “Up today”, “May be up today” or “Not up today” as all, some or none of its remaining seasons include the day, however many of it she has picked. So a kind that she knows nothing about “May be up today”.
- A square is purple if the ground fits the notebook at its middle, or where any mushroom stands in it. That may hint at a mushroom that she hasn't found, but leaving none out matters more.
- A search clears a square for a kind, unless a mushroom was up in it that looks like that kind from above and is still unnamed. The square is **crossed off**, and hatched, once it's been cleared in each of the kind's remaining seasons. So one that holds an unnamed mushroom of that kind is never crossed off.
- Crossing off doesn't change which squares are purple. The map's caption says when she has searched them all and named every one.
- Old searches count afresh as she learns more, and nothing that she does brings back what was ruled out or crossed off. They're always read by today's rules, so a notebook from an older version of the page may have a season or a square open again.

### Saving

- The walk is saved in the browser, as a **journal** with a notebook for each forest. Sightings, pickings and searches go in their own forest's notebook, and a search is saved once for each square and day.
- Each notebook is as she left it when she comes back. Nothing that she does erases any of it, so she can't start a forest afresh.
- A saved sighting is left out if there's no such mushroom, or it was out of season. It's kept even if a stalk stood on its day. A saved search is left out if it's off the map.
- A saved picking is left out if the notebook doesn't have that mushroom as seen that day, and it stays out even if she then sees it that day. Of two pickings of a mushroom with no rain between them, only the earlier day's counts, whichever was saved first.
- A journal that can't be read isn't repaired, even if all that's wrong is one day out of range, in a picking or anywhere else. She starts a new one, and a notice says so until she dismisses it or reloads.
- Her next save sets the unreadable text aside under the key `journal.unread`, so a reload before that brings the notice back. A tab that's already open keeps the notebooks that it has, and shows no notice.
- The browser can still lose things. One that's killed may forget its last minute, and if two tabs save within a few milliseconds, one change may be lost. A version of the page from before searching or picking opens the journal, but drops its searches or pickings when it saves.

### Windows

- The smallest window is 320 by 200, which is 1280 by 800 at 400% zoom. From there up, she can see the forest, choose a mushroom, and reach every control and message. The close-up shows the whole mushroom, uncovered and over 75 pixels high. She may have to scroll down, but never sideways.
- A window under 560 by 448, under 640 by 280, or under 240 high has one column, which scrolls, with the controls above and below the forest. The wheel and a finger still move the forest, so she scrolls from outside it. Choosing a mushroom scrolls up to it, and the key is below.
- Any other window has the notebook below the forest if it's under 560 wide, or upright and at most 800 wide. Otherwise the two are side by side. The forest or the close-up grows if a long message or a flat cap needs the room.
- Forced colors aren't supported.

## What's proved

These hold for every forest and every day.

**The forest.** A mushroom comes up only within reach of its partner tree's roots, and only on the slope and in the dampness that it favors. Working out the slope and the dampness from the hills is only tested. Every kind is in season at least once in any five days running. The old sayings are true, and none names the rarest kind itself. The rarest is one of the guide's kinds, and all its mushrooms are of the sort that hide.

**The key.** True answers lead every mushroom to exactly one name, which is its own, and a wrong answer can't lead to that name. Both answers at a fork are about the feature that's asked about, and they don't overlap. The underside is asked about only once the kinds that are left look the same from above. No two species share a name or look the same all over, and each has a double that differs only underneath. That holds because each pair is checked as it's invented, and drawn again if it fails.

**What the notebook keeps.** Nothing that she does loses a find, a sighting, a search or a picking, in any forest. Whatever is added goes in its own forest's notebook unless it's there already, and setting out leaves every notebook as it was. A saved sighting counts just when its mushroom was in season. Each mushroom with a sighting is one find, which is numbered in the order found and keeps its first day. “Last seen” is its latest sighting, if that's on a later day.

**Picking.** A picking goes in the notebook just when she saw the mushroom that day and there's no search from a later day. A sighting never picks a mushroom, and adding a picking or a search leaves the sightings as they were. The basket has just the saved pickings that the rules above count, so only a named mushroom is in it or has a stalk. A stalk stands from the day of its picking until the next rainy day, and a mushroom is up just when it's in season and has no stalk.

**Habits.** The notebook never rules out a kind's real habit, and never brings back what it had ruled out. Sightings and searches rule out just what the rules above say. If all that her searches met of a kind was stalks, its habits read as if she had never searched. For the rarest, that also has to be so of the kind that the saying about days names. What it says of today follows its rule, so a kind is never “Up today” out of season, or “Not up today” in season.

**The map.** The purple squares are just those that their rule gives. They include every square that holds a mushroom of the kind, and another sighting never adds one. A search covers the five by five squares round the place that it's given, less any past the edge, or none if it's off the map. The raked ground is just what that day's searches cover.

**Crossing off.** A square is crossed off just when its rule says so, and never while it holds an unnamed mushroom of the kind. Nothing that she does opens it again. The share that's been searched is rounded down, and comes to 100% only when every mushroom of the kind has been named.

## What's only tested

The proofs say nothing of the page's words, what it draws or hides, what its buttons do, or whether the browser saves the result. They'd also hold of a forest with no mushrooms, or one that never finished growing. So the following are only tested.

**Growing.** Each forest has twelve kinds, four sayings, three of the rarest, more of every other kind, and doubles under different trees. The tests check that in 21 forests. They also check that a saved find still means the same mushroom in the same weather, for all 99,999 days of the first forest and 100 days of 30 others. `slow/every_forest.sh` checks both in all 9,999, for 100 days. In three forests, the clues shrink the purple to under a tenth of the map.

**What the page shows.** Page tests read back the warning that the species are invented, the key's questions, the search's message, and the mushrooms, fallen leaves, pins, shading, raked ground, hatching, shares, seasons, stalks and basket. The rules behind those are also compared with slow models, on random walks in five forests, and with pickings in three.

**What the controls do.** Page tests roam, zoom, tilt, name, revisit, search and pick, by mouse, by touch and by keyboard. They check where the ring goes on random zooms and spots, and that a mouse and a finger agree. They also try saving, unreadable journals, and two tabs at once. Messages are marked for a screen reader, but none has been tried.

**What can be told by eye.** The scripts in test/ read the pixels of screenshots, at one or two window sizes. They find all seven features in sixteen close-ups, all 25 of the key's sketches, one tree of each kind, and the ring on each of those. They tell one stalk from its mushroom, and hatched ground from purple and untouched. The other trees and small pictures are checked only by their class names.

**Fitting the window.** Some forty windows from 320 by 200 up are tried, twenty of them with the longest message and three shapes of cap. The layout is pinned on both sides of the sizes at which it changes. What comes of writing a name down is looked for after random scrolling in seven windows. The tests set the window's size, and not the browser's zoom.

**Speed.** With every mushroom named and picked, and 2,000 searches saved, another search takes under a second. With 120,000, near what the browser can store, it took about two seconds when that was tried by hand.

## Working on it

    stet prove --thorough
    stet test --thorough --scripts    # needs Chromium, and Python 3 for the scripts in test/
    slow/every_forest.sh              # takes two or three minutes

In site/src, rules/ has the rules with their claims, art/ turns those into shapes, state/ has the vars, and views/ has the markup. The page tests are beside those folders, and share helpers.tests. Those about window sizes are in fitting/.

A saved sighting or picking is only a mushroom's number and a day, and a search is only a square and a day. So a change to how forests grow, or to when it rains, would spoil people's notebooks. The fingerprints in rules/forest.tests warn of that.

The page uses Stet's look, icons, dialog, tabs, toasts, extra/tree_view, extra/gestures and the buttons of extra/zoomable. It leaves out four parts:

- extra/zoomable's frame measures its zoom from the whole picture. This page needs standing and kneeling heights that suit the screen, and has to know which ground is in view and under the pointer.
- widgets/shortcuts isn't needed, since extra/gestures already reads the arrows and the zoom keys, and the only other key is Escape.
- widgets/toasts isn't used for a search's message, which belongs beside its button and keeps count as she names what's there.
- extra/data_table doesn't suit the field guide, which is twelve pictures in fixed pairs, with nothing to sort or filter.
