# Gates of the Salt Pans

A seaside salt works in the browser, written in Stet and drawn by WebGPU. Seawater steps down through shallow ponds, and turns from blue through green to pink as the sun strengthens it. Chalk settles first, salt next and bitter salts last, so each batch has to move on at the right moment. A day lasts 48 seconds, and there's a storm on the sixth.

    stet run     # serves it at http://127.0.0.1:8080
    stet prove   # proves the claims
    stet test    # runs the tests, some of them in Chromium

## What you can do
- **Watch.** Four salters work the gates and rake the pans, flamingos follow the green brine, and a boat buys the heaps. You can pause, hurry and zoom. Strong brine, salt and heaps keep their colors at night and in a storm.
- **Take over.** Click a gate or rake a pond, and the crew stands down and leaves you hints. A gate drops shut when its water stops.
- **Rake.** A clean heap is white, a chalky one is gray and a bitter one is amber. Seawater that's simply dried is 75% salt, and the boat pays twenty times as much for 96%. Only a full yard sells a heap to make room, and it picks the oldest that isn't promised, but no heap is sold while it's still being raked.
- **Fill orders.** Click a heap with Tend to promise it to an order for salt, chalk or bitter salts. The yellow Orders button opens the list, and the clock runs on behind it. The help says how to get each mineral.
- **Tip.** Drag a heap onto another with Tend, to make one load of them or to blend them.
- **Build.** Draw walls, fit gates and dig them away. The crew works the ponds that you make, by the gates that lead down to a lower terrace from where a pond's water lies. Only the outer dike can't be dug. A tool marks just the walls and gates that it will change.
- **Look closer.** Point at a pond to see its greatest depth and how near each mineral is to its limit, or open the ledger to see where every gram has gone. A bar is full just while its mineral is at its limit somewhere in the pond, not counting a film of less than a millimeter. The title names the last mineral to get there, but "Nearly ready to salt" goes before chalk.
- **Use the keyboard.** Tab to the works, and the arrows move a cursor. Space clicks, or drags while it's held, and plus and minus zoom.

The minerals settle in their real order, but their limits are chosen for play.

## Orders
Each mineral has three orders, open one at a time. Each gives a weight of heaps, the least share of that mineral in each heap, the days allowed and a reward in coins.

| Mineral | First | Second | Third |
|-|-|-|-|
| Salt | 3 t, 96%, 2 days, 200 | 12 t, 97%, 6 days, 1,000 | 10 t, 97.5%, 10 days, 3,000 |
| Chalk | 2 t, 90%, 2 days, 200 | 5 t, 95%, 6 days, 800 | 8 t, 99%, 12 days, 2,000 |
| Bitter salts | 2 t, 30%, 4 days, 400 | 5 t, 35%, 8 days, 1,200 | 8 t, 41%, 12 days, 3,000 |

- **When it's due.** An order that opens on day 1 with 2 days is due by the end of day 3. A late one stays open, for half its reward. The day that its last heap is loaded decides, and not the day of the promise.
- **Promising.** With Tend, a click, a tap or Space promises a finished heap to the open order whose share it reaches, and gives it a flag. Another takes it back. The crew stays at work, and never promises. A heap that's still being raked, one that suits no order and a fifth are refused, with the first of those reasons that applies. For a heap that suits none, the message names the order whose share it has the greatest part of.
- **The boat** loads promised heaps first, oldest first, even if that leaves fewer than four on show. Then it buys the oldest of the rest, down to four on show. It holds four in all. A promised heap is paid for at its usual price, and its whole weight counts toward its order. No other sale counts.
- **Once the weight is reached,** the reward is paid, the page says so, and that mineral's next order opens from zero. Heaps that were promised to the old order pass to the new one if they reach its share. Otherwise, or after the third, they're freed.
- **When all nine are filled,** the page celebrates once, with confetti and a message that gives the day and how many were on time. Play goes on.

A heap's label is its share of salt, whatever it's promised for. Its card and the message after raking name the order that it suits. The list rounds weights down to a kilogram.

## Tipping
With Tend, drag a finished heap onto another and let go, by the mouse, a finger or the arrows with Space held. All of the first goes onto the second, and the first's place is empty.
- **The joined heap** has exactly the grams of each mineral that the two had, and keeps the second's place and age. No other heap changes, nothing is sold, and no coin is earned or spent. The crew stays at work, and never tips.
- **It can't be undone,** so while the first is held over the second, the card gives the weight, purity, grade and price that they'd make, and any order that it would suit. After the tip, a message says the same.
- **A tip is refused** if the heap in hand has been sold, if either heap is still being raked, or if either is promised, so the player takes a promise back first. That's decided as it's let go. The card and then a message give the first of those reasons that applies.
- **A heap that's carried is still in the yard,** so the boat or a full yard may sell it. A new heap in its place is never tipped instead.
- **Once a drag has left its heap,** letting go anywhere but on another heap changes nothing, even on a gate or back where it began. Nor does a drag that's broken off. A press on a heap that only trembles is a click on that heap.
- **Zoomed in,** a drag that starts on a heap carries it, and any other drag with Tend moves the view.

## Pointing and dragging
- **A pointer is on the heap, or the heap's label, that's seen under it.** Labels lie over heaps, and over any pond or gate. Where no heap or label is seen, a near miss counts for the heap whose outline is nearest.
- **If the picture moves under a pointer,** as when the wheel zooms, the card, the marks and letting go follow what's under it now. A rake takes the plot that it's now on, and none between.
- **Tend works a gate** only if the press both begins and ends at that gate.
- **A second finger** anywhere on the page breaks off the stroke, whichever lands first, so a pinch never uses a tool. It zooms only if both fingers are on the picture.
- **A drag is broken off,** with any tool, by Escape, a dialog that opens, or losing the works to another tab. It then never tips, promises, builds, digs or works a gate. What a rake has already gathered stays as a finished heap.

## The window
From 320×568 up, either way round:
- **The card and every button are whole and clear.** On a touch screen, the bars' buttons are at least 44 pixels each way. On a phone the toolbar is two rows upright and one sideways.
- **With no zoom, the bars hide no pond, gate or place in the yard.** The picture shrinks or moves as far as that takes.
- **The ledger shows every figure and name in full,** and scrolls sideways if it has to.
- **A message may cover ponds and heaps,** but never the card or a button, even a dialog's. If the messages don't all fit, the older ones are scrolled to.

## What's kept
The browser keeps the works, with no button to press, and no time passes while the page is closed.
- **A reload or a later visit** brings back the brine, crusts, walls, gates, heaps and their order of age, orders, promises, coins, ledger, clock, forecast, boat, crew's switch and pace, all as they stood at one moment. It loses at most the last half second of play, and no promise, no tip, no filled order and nothing if the game was paused, though a browser that's killed may lose a minute. The birds, the salters' places, the tool and the zoom start afresh, and there's no welcome.
- **An unfinished stroke or job** comes back as a finished heap. A salter rakes the rest of its pan into a new one, however little is left.
- **Start again** asks first, with the clock stopped. It gives what a first visit does: the starting works with new weather, no coins and the first three orders, at the usual pace and with the crew on.
- **A save from before there were orders** opens with the first three, which count their days from its current day.
- **If what's saved can't be read, or its books don't balance,** a new works takes its place and is saved over it, and the page says which it was. If the browser won't save, play goes on, and the page says so once and keeps trying.
- **With two tabs,** the one opened last has the works. The other stops, says so, and offers to take them back as they now stand.

## Its rules
Water and minerals are counted in whole grams, in one `Stock`, whose fields no other module can write.

These are **proved**, apart from what each says is only tested. The proofs don't rule out a panic or a hang, and they stop short of what the page prints and draws.

*Brine*
- **Every mineral is conserved to the gram.** What has come from the sea always equals what's in brine, crusts and heaps, plus what has been shipped or has gone back to the sea. Water balances too, counting rain and evaporation.
- **Evaporation removes only water,** and rain adds only water, each just as much as that hour's sky says. Rain falls only in the wet hours of a shower or a storm, and brine dries at all other times. Which sky a day has is only tested.
- **Brine that flows takes its share of each mineral with it,** rounded down to a gram, and all of it arrives. Flowing moves no crust.
- **A closed pond keeps its minerals,** unless it's raked, and only the weather changes its water. A pond is closed if it's ringed by walls and shut gates that the water on neither side tops. What flows once a gate is open or a wall is topped, and that a wall is 135 mm high, are only tested.
- **No gate opens by itself,** and neither the weather nor the crew builds or takes away a wall or a gate.
- **A mineral settles when its own concentration is past its limit, and only then.** Just the excess settles.
- **In seawater, chalk settles first, then salt, then bitter salts.** As a tonne of it dries, two thirds of each has settled before the next begins.

*Heaps*
- **A heap's purity is its share of salt,** rounded down to a hundredth of a percent, and is 100% only if there's nothing else in it.
- **A heap holds just what its stroke or its salter's job raked,** until it's in a tip. That's exactly the crust that left the ground, and no brine. However a stroke ends, it reports its own heap. Which plots get raked is only tested.
- **A heap that's still being raked is left alone.** It can't be sold or tipped, and nobody else adds to it.
- **No weather or flood changes a heap.**
- **Every raker finds a place for a new heap,** however many are promised, and nothing is sold to make room while a place is empty.
- **A heap that's sold is paid for at its price,** and is booked as shipped.
- **A tip puts exactly the grams of both heaps in the second's place,** and empties the first's. The joined heap has the second's age. No other heap changes, nothing is sold, and the coins, orders and promises stay as they were.
- **A tip is made just when** both heaps are in the yard, finished and not promised. Letting go makes just the heap that was worked out for the card. If the tip is refused, or the carried heap isn't over another, nothing changes. Telling a sold heap from the next one in its place is only tested.

*Orders*
- **A heap can be promised just when** it's finished, it suits an open order and fewer than four are promised. The crew never promises.
- **A promised heap stays as it is, and leaves the yard only on the boat,** which loads promised heaps before any others. Raking, tipping, the crew and the weather never undo a promise, and the boat only does when the order is filled and the next won't take the heap. That nothing else but the player's click undoes one is only tested.
- **An order counts only promised heaps that reach its share,** each once and to the gram, as the boat loads it. The share is compared with no rounding.
- **Each reward is paid once,** as the order's last heap is loaded: in full, or by half if it's late. No order is skipped or filled twice. The next opens from zero with its full time, and a promise passes to it just if its heap reaches the new share.

*The page*
- **Once a stroke is broken off, moving, zooming and letting go change nothing** until the next press. Breaking it off changes no gram, wall, gate or promise. That a second finger, Escape, a dialog or another tab does break it off, and that a pinch starts no new one, are only tested.
- **What's saved reads back as it was:** the same grams in every place, walls, gates, currents, clock, weather, coins, heaps' ages, orders, promises, boat, crew's switch and pace, with every heap finished. A save whose books don't balance is never loaded, and the rules above hold of one that is. When the page saves, and that a salter rakes the rest of its pan, are only tested.
- **Start again only happens after a yes.**
- **A tab never saves without having checked that it has the works.** That the check is right, and is made again for every save, is only tested.
- **A pond's bar is full just when** one of its plots has a millimeter or more of brine that can't hold another gram of that mineral. The title, and how full the bar is short of that, are only tested.
- **The spot that's chosen for a hint is clear of the card.** Measuring the card and the hint is only tested.

Several of those rules rest on these, which are **only tested**:
- **Which heap a click or a drag is on,** even after a zoom, when a drag has left its heap, and which reason a refusal gives.
- **Which heap is the oldest,** and so which is sold or loaded first, even among promised heaps. The same goes for when the boat loads, and that it stops at four.
- **The prices and the figures in the table of orders,** and that nothing but a sale or a reward changes the coins.

The compiler also checks who may do what. Once the works are laid out or loaded, only the passing of time moves, dries or settles brine. Only the player and the crew rake, only the player tips, and only the boat delivers to an order.

These are **checked at run time**, wherever the compiler hasn't proved them: that no count of grams is negative or overflows, and that an index is in range. Each save and load also checks that the dike stands, that the yard's order has each place once, that the coins, clocks and currents are in range, that each promised heap suits an order, and that the orders are dated no later than today and have had no more weight than was shipped. Coins aren't checked against what was shipped, since the books don't keep each sale's grade.

These are **only tested** too:
- How fast brine flows and mixes, when a gate drops, and that rain dissolves a crust of salt.
- Finding the ponds, their depths and the gates that lead down, the other tools, and grades.
- That a pinch changes nothing, wherever its fingers land, that Tend works only the gate where a press begins and ends, that the keyboard does what the mouse does and reaches every heap, and that any stroke that rakes stands the crew down.
- The starting works, the crew's choices and hints, when the boat calls, the flamingos and the forecast.
- That brine goes from blue through green to pink, that of two heaps with the same impurity, the purer is whiter, and that strong brine and heaps look much the same in any light.
- That promising leaves the crew at work, the hour of the boat's next call, the news of an order and the celebration, and that the help's three ways reach the shares of the third orders.
- That the page leaves the crew at work after a tip and saves it at once, and which drags move the view.
- That a save from before there were orders opens as it was, and earns what it would have.
- That loaded works go on as the original would, the messages about saving, and which tab has the works.
- That a tool marks what it will change, that the heaps' labels stand apart, and that the ledger cuts nothing off.
- That the card, the messages and the buttons are whole and apart, and that the bars hide none of the works. That's tried in fourteen windows, with a touch screen and without. Touch is emulated in Chromium, and no real phone has been tried.
- What the page shows. Its tests read the text, and look in the picture for the brines, crusts, walls, gates, heaps, the heap in hand, flags, salters, birds, boat, buildings, night and rain. Their heap figures are worked out from the minerals' limits, or from the crust that left the ground.

Ripples, foam, cloud shadows, wind, confetti and other fine detail have only been looked at. It has only been run on a GPU that's drawn in software, so its frame rate on a real one hasn't been measured.

## The code
It's all in site/src.
- rules/ has the works, in whole numbers. Start with plot.stet, stock.stet and works.stet, which have the claims about brine. Their lemmas are in rules/proofs. orders.stet has the nine orders.
- world.stet adds the crew, the yard, the boat and the flock, and hand.stet has the player's tools. sight.stet says where heaps and labels are seen, and so which one a pointer is on. The claims about heaps, tips and promises start in yard.stet.
- saved.stet turns a world into text and back, and keeper.stet keeps that in the browser. If you change a type that's saved, run `stet accept`. golden/ has a save from before there were orders.
- draw/ paints it all, starting from scene.stet. There are no images, since each shape is cut out by a shader.
- app.stet, game.stet and panels/ are the page.

The page uses Stet's look, icons, dialog, toasts, tooltips, shortcuts, data_table and gestures. The orders are the look's list and not a data_table, since each is a few sentences and a bar, with no columns to compare. It leaves out extra/zoomable, which enlarges finished markup and pans at any drag. Here the shaders redraw at each zoom, and the tools need the drags. It leaves out extra/sortable for tipping, since that reorders rows of markup, and the heaps are drawn by the GPU and keep their places. It leaves out widgets/floating for the hints, since that keeps a box inside the window but not clear of another box. It uses `Storage` and not a slot, which would have every tab follow each save, and doesn't say why a value couldn't be read.
