# Reviews

## 2027-01-09, after picking (9ba700b)

I drove the built page in Chromium by mouse, touch and keys, in windows from 320 by 568 to 2560 by 1440. I found one bug, and none in picking itself.

I compared the page with a model written from the tickets, over 160 random steps in each of forests 70 and 1: what's up, stalks, the basket, find numbers, search messages, seasons and hatching all agreed. I also tried double clicks and taps, two tabs picking one mushroom, going Back to a tab that another had overtaken, full storage, edited and cut-off journals, and odd forest numbers. With 3,856 pickings and 5,472 searches saved, choosing, picking and searching each took under 0.2 s. I tried no other browser and no screen reader.

### Bug: with a mouse, “Search here” and Kneel miss the spot that she chose near the edge

**Input.** At 1280 by 800, open a new notebook in forest 70, and go on to day 3. Click the map at (2275, 225). Then move the mouse across the forest to “Search here”, as she has to, and click it.

**The right answer** is “3 to name here.”, for mushrooms 1, 29 and 85, from a search at column 45, row 4. The map says “Choose a spot to walk there”, and she has walked nowhere since. It's the place in case 5 of the searching ticket, and the page gives that answer if the button is pressed by keyboard.

**What it did.** It said “Nothing new here.” and saved a search at column 45, row 8, which leaves out the spot that she chose. It happens within about half a window of any edge, which is over half of the map at this size. Likewise:

- With 7 and 69 named on day 3, click the map at (403, 1936) on day 7, and click “Search here” (that ticket's case 2). It searches seven rows away and says only “Nothing new here.”, with no “Your Hermit’s Nodkin isn’t up today.” Clicking Kneel for that spot leaves it off the screen.
- Zoomed out by “Show all”, it goes to the middle of the forest. With 94 and 45 named on day 1, and 7 and 69 on day 3, click the purple at (2216, 1716) that day, where the strip says “Might suit the Starlit Fuddle” and one is hiding. “Search here” gives “Nothing new here.” from column 30, row 20. By keyboard it gives “1 to name here.”
- At 2560 by 1440, even zoomed right in, choosing the west edge searches column 3, and so misses the westmost squares.

### For the owner to decide

README.md gives each of these, and I saw each one.

1. **A search learns from a stalk what she couldn't see.** Pick 129 on day 1, and search there on day 2. She reads “You picked your Poacher’s Mizzle here.”, and the kind narrows to “0–1 days after rain”. Do the same with 94, and nothing narrows, which gives its season away too. Should a stalk tell nothing on any day?
2. **One picking with a day out of range hides every notebook.** A saved picking of 94 on day 0 or 100000 opens a new journal, with the notice. The ticket says that a picking is left out if the mushroom wasn't seen that day, but an earlier one says not to repair a journal with a bad day. The old text is set aside, though the page has no way to get it back. Should such a picking just be left out?
3. **“Pick it” can do nothing, without a word.** If the notebook has a search from a later day, the button only walks on, and there's no stalk. I could only get there with an edited journal. Should she be told?
