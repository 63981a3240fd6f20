# Reviews

## 2027-01-09, after picking (9ba700b)

I drove the built page in Chromium by mouse, touch and keys, in windows from 320 by 568 to 2560 by 1440. I found one bug, and none in picking itself.

I compared the page with a model written from the tickets, over 160 random steps in each of forests 70 and 1: what's up, stalks, the basket, find numbers, search messages, seasons and hatching all agreed. I also tried double clicks and taps, two tabs picking one mushroom, going Back to a tab that another had overtaken, full storage, edited and cut-off journals, and odd forest numbers. With 3,856 pickings and 5,472 searches saved, choosing, picking and searching each took under 0.2 s. I tried no other browser and no screen reader.

### Bug: with a mouse, “Search here” and Kneel miss the spot that she chose near the edge

**Input.** At 1280 by 800, open a new notebook in forest 70, and go on to day 3. Click the map at (2275, 225). Then move the mouse across the forest to “Search here”, as she has to, and click it.

**The right answer** is “3 to name here.”, for mushrooms 1, 29 and 85, from a search at column 45, row 4. The map says “Choose a spot to walk there”, and she has walked nowhere since. It's the place in case 5 of the searching ticket, and the page gives that answer if the button is pressed by keyboard.

**What it did.** It said “Nothing new here.” and saved a search at column 45, row 8, which leaves out the spot that she chose. It happens within about half a window of any edge, which is over half of the map at this size. Likewise:

- With 7 and 69 named on day 3, click the map at (403, 1936) on day 7, and click “Search here” (that ticket's case 2). It searches seven rows away and says only “Nothing new here.”, with no “Your Hermit’s Nodkin isn’t up today.” Clicking Kneel for that spot leaves it off the screen.
- Zoomed out by “Show all”, it goes to the middle of the forest. With 94 and 45 named on day 1, and 7 and 69 on day 3, click the purple at (2216, 1716) that day, where the strip says “Might suit the Starlit Fuddle” and one is hiding. “Search here” gives “Nothing new here.” from column 30, row 20. By keyboard it gives “1 to name here.”
- At 2560 by 1440, even zoomed right in, choosing the west edge searches column 3, and so misses the westmost squares.

### For the owner to decide

README.md gives each of these, and I saw each one.

1. **A search learns from a stalk what she couldn't see.** Pick 129 on day 1, and search there on day 2. She reads “You picked your Poacher’s Mizzle here.”, and the kind narrows to “0–1 days after rain”. Do the same with 94, and nothing narrows, which gives its season away too. Should a stalk tell nothing on any day?
2. **One picking with a day out of range hides every notebook.** A saved picking of 94 on day 0 or 100000 opens a new journal, with the notice. The ticket says that a picking is left out if the mushroom wasn't seen that day, but an earlier one says not to repair a journal with a bad day. The old text is set aside, though the page has no way to get it back. Should such a picking just be left out?
3. **“Pick it” can do nothing, without a word.** If the notebook has a search from a later day, the button only walks on, and there's no stalk. I could only get there with an edited journal. Should she be told?

## 2027-01-09, a second look (c737958)

I looked where the review above didn't, again in Chromium alone. I found two bugs, both in what she can see, and no lost data or wrong answer. No code has changed, so the bug and the questions above are still open.

In 1,000 forests, the built page drew the same mushrooms on day 1 as the rules give, and didn't grow much in memory. I took 600 random steps by mouse and keys and 600 by touch and keys, with animation on and the window being turned. Nothing failed, and nothing saved was lost. I also tried pinches that hide the mushroom under a finger, drags that end on the notebook, the browser's own shortcuts, dark mode, another tab setting out while she's at a mushroom, blocked storage, journals in the older forms, a second unreadable journal, one too large to set aside, and day 99,999. On a phone, a search's message hid part of a mushroom at the south edge, but not all of one in the four searches that I tried.

### Bug: with the browser zoomed far in, the mushroom that she has to name isn't shown

**Input.** Open a new notebook in a window of 427 by 267, which is the room that 1280 by 800 gives at 300% zoom. I set the window's size, and not the zoom itself. Choose a mushroom, such as 94.

**The right answer** is a close-up of the mushroom, and controls that she can reach, if only by scrolling. SPEC.md says that the key asks about visible features, and someone who zooms in does so to see them.

**What it did.** The key asked “What shape is the cap?” beside a strip with no mushroom in it. Before she chose it, the forest was 107 pixels wide and mostly under the tip and the reading, and “Next day” and “Search here” were almost wholly cut off. Only the notebook scrolls. Likewise:

- At 480 by 270, which is 1920 by 1080 at 400%, there's no mushroom either. At 512 by 270 it's 33 pixels high.
- At 320 by 200, which is 1280 by 800 at 400%, the notebook fills the window and there's no forest at all.

### Bug: on a phone with reduced motion, she may not see that a name was wrong

**Input.** At 360 by 700, by touch, with reduced motion on, open a new notebook in forest 70 and choose 129. Answer “Rounded” and “Plain”, turn it over, and answer “Pores”. Scroll the notebook down 150 pixels, which shows her three answers under the button, and tap “Write it in the notebook”.

**The right answer** is “It isn’t the Tinker’s Mizzle, which has pores under the cap. Look again.”, where she can see it. It's the only thing that says the name was refused, and the same steps show it when reduced motion is off.

**What it did.** It showed “What is under the cap?” again, with nothing in sight to say why. The message was above the top of the notebook. That happened after scrolling 160 pixels at 320 by 568, 390 by 664 and 667 by 375 too.

### For the owner to decide

1. **A click on the ground doesn't choose where to search, though a tap does.** At 1280 by 800, with 94 named on day 1, open the page on day 3 and click the ground at (1200, 722). The strip says “Might suit the Starlit Fuddle”, and one is hiding there. “Search here” then searches the middle of the window, at column 21, row 16, which leaves it out. After a tap on the same spot, it searches column 24, row 14. This is far from any edge, so it isn't the first review's bug. Should a click mark the ground too?
2. **With forced colors, the map's legend loses its five tree colors.** The map keeps them, so she can't tell which dot is which tree. Should high contrast be supported?
