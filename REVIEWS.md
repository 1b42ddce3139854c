# Reviews
The bugs in both reviews below have been fixed, and README.md gives the owner's answers as rules.

## 2027-01-08, at 77e2d00
I read the rules, the state and the panels, and played the built page in Chromium by mouse and by emulated touch, in windows from 320×568 to 1024×640 and 768×1024. I tried letting go over the bars and outside the window, and a dialog, a resize, a reload and a second tab in the middle of a drag. I also ran six games of 2,500 random steps each, with every tool, tips, promises and reloads. Those kept every gram, and no tip changed a third heap or a coin. Nothing was tried on a real phone or a real GPU.

### Bugs
**1. On a touch screen, the toolbar hides what a tip would make, and some heaps and gates.**
- *Input:* a new works at 390×844, paused, with a touch screen (`tab.add_touch_screen()` before the visit, since a narrow window alone doesn't show it). Do the ticket's case 2 by finger: tip the 84.43% heap onto the 97.06% heap. A second later, while its message is up, hold the joined heap over the 75.00% heap.
- *Right answer:* "12,180 kg, 84.38% pure" can be read before letting go. The ticket and README.md both promise that, because a tip can't be undone.
- *What it did:* the card lies under the toolbar, which is three rows high. The weight and purity are hidden, and only "worth 243 coins." shows. Letting go still tips. It's the same at 360×640.
- *Also seen:*
  - At 320×568 the weight and purity are hidden with no message up. Sideways, at 844×390, the toolbar covers the card's right side and cuts the weight.
  - At 390×844, a tap on the 75.00% heap brings up its card under the toolbar too.
  - Until the player zooms in, the toolbar lies over the yard's tenth place and all four gates of the east dike at 390×844, and over the ninth and tenth places and four gates at 360×640. At 360×640 without a touch screen, it covers none.

**2. On an upright phone, the top of a large heap belongs to the heap above it, so a drag that stays on one heap can tip another.**
- *Input:* a new works at 390×844, paused. Tip the 75.00% heap onto the 97.06% heap, which makes 9,039 kg. Zoom all the way in on that heap's foot, at pixel (45, 365). It's now drawn from y = 271 to y = 410, and the 84.43% heap ends at y = 236. Put a finger on its peak, at (45, 275), slide down to (45, 315), and let go.
- *Right answer:* no tip. "A drag that starts on a heap carries that heap", and this one never left it.
- *What it did:* it tipped the 84.43% heap, which was never touched, and left one heap of 12,180 kg. That can't be undone. A touch anywhere from the peak down to y = 286 shows the 84.43% heap's card.
- *Also seen:* with no zoom, at 360×640 and 390×664, a touch at the foot of a heap's label is taken for the next heap down.

### For the owner to decide
- **Should Escape or a dialog break off a mouse's drag?** Hold one heap over another, press Escape, and let go: it tips. Press O, L or ? in its place, and it tips behind the open dialog.
- **Should a save that can't be read be kept?** With one byte cut from its end, a new works is saved over it within a second. The page says so, as README.md promises, but the old works can't be got back.
- **May messages cover heaps?** At 360×640, three quick tips stack three messages over the first two heaps, until they fade.
- **Should a tab that loses the works drop its drag?** If a second tab opens while a heap is held over another, letting go in the first says "Together they make 6,980 kg…". The works that go on don't have that tip.

### What's called proved
In a scratch copy I made these slips together, and all 195 claims were still proved. README.md now says that these parts aren't proved.
- A new heap is counted as the oldest, so the boat takes the newest promised heap first.
- The yard's animation frees every promise and clears the coins, at each frame.
- The timed saves check once that the tab has the works, and then go on writing without another check.

## 2027-01-08, at 1ee7b90
This looked where the review above didn't, and its bugs and questions still stand. I played a development build in Chromium, by mouse, wheel, keys and emulated touch. I tried gestures that overlap, keys behind dialogs, Back to a tab that has lost the works, a heap that's sold under the pointer, an empty yard, and the bars and dialogs of a late game in windows from 320×568 to 1920×1080. The page's ledger added up on days 12, 35, 105 and 125. Outside the page, the crew ran the starting works for 400 days, and nine rebuilt ones for 30, from no inner walls to a gate on every edge. Nothing panicked, the starting lines never stalled, and every save read back. Nothing was tried on a real phone or a real GPU.

### Bugs
The first two start from a new works that's paused. Places are in pixels.

**1. If one finger of a pinch lands on a message or the toolbar, the other finger tips, digs or rakes.**
- *Input:* at 390×844 with a touch screen, tip the 84.43% heap onto the 97.06% heap. While its message is up, pinch to zoom in on the yard. One finger goes from (40, 284), on the 75.00% heap, to (45, 365). The other goes from (90, 100), on the message, to (100, 40). Either may land first.
- *Right answer:* the works don't change. README.md says that a pinch changes nothing, and in the ticket's case 8 a second finger breaks off the drag. Once the message has faded, the same pinch only zooms.
- *What it did:* it tipped the 75.00% heap onto the 91.38% heap, and left one of 12,180 kg. That can't be undone, and the two were worth 375 coins where the one is worth 243.
- *Also seen,* with the second finger on the toolbar, which lies over the pans:
  - With Dig, a pinch from (167, 600) and (167, 690) to (167, 480) and (167, 780) dug away five lengths of wall between ponds of brine, with no message.
  - With Rake, a pinch from (120, 640) and (120, 690) to (120, 560) and (120, 780) raked 655 kg, and stood the crew down.

**2. After the wheel zooms out in the middle of a drag, letting go tips onto a heap that the pointer isn't on.**
- *Input:* at 1280×720, point at the 75.00% heap, at (431, 124), and zoom in by three notches of the wheel (100 pixels each). Drag that heap to (732, 145), on the 97.06% heap. With the button still down, zoom out by three notches. The pointer is now on bare ground, three places past the last heap. Let go without moving the mouse.
- *Right answer:* no tip. "Letting go anywhere but on another heap changes nothing." That's what happens if the mouse moves by one pixel first.
- *What it did:* it tipped the heap onto the 97.06% heap, which made 9,039 kg at 84.37%. Until the mouse moves, the card goes on offering that tip.
- *Also seen:* drag to (553, 133) instead, and zooming out leaves the pointer in the middle of the 97.06% heap. Letting go tipped onto the 84.43% heap.

**3. On an upright phone, the ledger cuts off a total of 1,000 tonnes or more.**
- *Input:* leave a new works to the crew until day 125, which is 25 minutes at fast forward. At 390×844 with a touch screen, open the ledger and scroll it to Salt.
- *Right answer:* the whole figure, which was 1,089,041,365. The ledger is there to show "where every gram has gone", and says that its first five rows add up to the last.
- *What it did:* the last row read "1,089,041,…", and a tap on it showed no more. The books themselves were right.
- *Also seen:* the names of the last two rows are cut too, as "Back in the s…" and "Taken from …" at 360×640.

### For the owner to decide
- **Should a long drag with Tend work a gate?** With no zoom, a finger that slid from the north pan across the works, and lifted in a sea pond 0.6 of a plot from its gate, worked that gate and stood the crew down. README.md only speaks of clicking a gate, and once zoomed in, the same drag moves the view.
