# Reviews

## 2027-01-08, at 77e2d00
I read the rules, the state and the panels, and played the built page in Chromium by mouse and by emulated touch, in windows from 320×568 to 1024×640 and 768×1024. I tried letting go over the bars and outside the window, and a dialog, a resize, a reload and a second tab in the middle of a drag. I also ran six games of 2,500 random steps each, with every tool, tips, promises and reloads. Those kept every gram, and no tip changed a third heap or a coin. Nothing was tried on a real phone or a real GPU.

### Bugs
**1. On a touch screen, the toolbar hides what a tip would make, and some heaps and gates.**
- *Input:* a new works at 390×844, paused, with a touch screen (`tab.add_touch_screen()` before the visit, since a narrow window alone doesn't show it). Do the ticket's case 2 by finger: tip the 84.43% heap onto the 97.06% heap. A second later, while its message is up, hold the joined heap over the 75.00% heap.
- *Right answer:* "12,180 kg, 84.38% pure" can be read before letting go. The ticket and README.md both promise that, because a tip can't be undone.
- *What it did:* the card lies under the toolbar, which is three rows high. The weight and purity are hidden, and only "worth 243 coins." shows. Letting go still tips. It's the same at 360×640.
- *Also seen:*
  - At 320×568 the weight and purity are hidden with no message up. Sideways, at 844×390, the toolbar covers the card's right side and cuts the weight.
  - At 390×844, a tap on the 75.00% heap brings up its card under the toolbar too.
  - Until the player zooms in, the toolbar lies over the yard's tenth place and all four gates of the east dike at 390×844, and over the ninth and tenth places and four gates at 360×640. At 360×640 without a touch screen, it covers none.

**2. On an upright phone, the top of a large heap belongs to the heap above it, so a drag that stays on one heap can tip another.**
- *Input:* a new works at 390×844, paused. Tip the 75.00% heap onto the 97.06% heap, which makes 9,039 kg. Zoom all the way in on that heap's foot, at pixel (45, 365). It's now drawn from y = 271 to y = 410, and the 84.43% heap ends at y = 236. Put a finger on its peak, at (45, 275), slide down to (45, 315), and let go.
- *Right answer:* no tip. "A drag that starts on a heap carries that heap", and this one never left it.
- *What it did:* it tipped the 84.43% heap, which was never touched, and left one heap of 12,180 kg. That can't be undone. A touch anywhere from the peak down to y = 286 shows the 84.43% heap's card.
- *Also seen:* with no zoom, at 360×640 and 390×664, a touch at the foot of a heap's label is taken for the next heap down.

### For the owner to decide
- **Should Escape or a dialog break off a mouse's drag?** Hold one heap over another, press Escape, and let go: it tips. Press O, L or ? in its place, and it tips behind the open dialog.
- **Should a save that can't be read be kept?** With one byte cut from its end, a new works is saved over it within a second. The page says so, as README.md promises, but the old works can't be got back.
- **May messages cover heaps?** At 360×640, three quick tips stack three messages over the first two heaps, until they fade.
- **Should a tab that loses the works drop its drag?** If a second tab opens while a heap is held over another, letting go in the first says "Together they make 6,980 kg…". The works that go on don't have that tip.

### What's called proved
In a scratch copy I made these slips together, and all 195 claims were still proved. README.md now says that these parts aren't proved.
- A new heap is counted as the oldest, so the boat takes the newest promised heap first.
- The yard's animation frees every promise and clears the coins, at each frame.
- The timed saves check once that the tab has the works, and then go on writing without another check.
