# Gates of the Salt Pans

This is a game about running a seaside salt works. It plays in the browser, and is written in Stet and drawn by WebGPU.

You lead seawater down through shallow ponds, where the sun strengthens it from blue through green to pink. Chalk settles first, salt next and bitter salts last, so clean salt comes from moving each batch on at the right moment. You rake what settles into heaps, and a boat buys them. There are nine orders to fill, or you can just watch the crew of four salters at work, while flamingos follow the green brine.

## Start it

    stet run     # serves the game at http://127.0.0.1:8080
    stet prove   # proves the claims
    stet test    # runs the tests, some of them in Chromium

Open that address in a browser that has WebGPU. The game begins at once, on "Day 1, 08:00", and a day lasts 48 seconds. Press ? for the help and the keys.

## Make your first heap of salt
In a wide window the sea is on the left, and the pink pond at the top right is a pan whose salt is ready.

1. **Press P to pause, as soon as the page opens.** The crew drains that pan in about three seconds. If they get there first, or you've played before, click Start again, which is the toolbar's round arrow, agree, and press P.
2. **Click the red gate on the pan's right side,** to let its bitter brine out to the ditch. The page says "The works are yours. Switch the crew on to hand them back."
3. **Press P to play.** In about two seconds the pan is white, and has the hint "Rake the salt". Press P to pause again.
4. **Press R for the rake, and drag to and fro over the whole pan** without letting go. When you do let go, there's a new heap in the yard above the ponds, and the page reads:

   > You raked 3,936 kg, 97.00% pure. Flower of salt, worth 393 coins. It's 97.00% salt and suits the salt order.

   The pan dries while the clock runs, so the figures go by when you pause. If each pause comes two seconds later, they're 4,105 kg and 96.71%.
5. **Press T for Tend, and click your heap** to promise it to that order. Press F to hurry. A few seconds later the boat loads it, and the page reads:

   > You filled the salt order on time, and earned 200 coins. The next is for 12 t at 97%.

   You now have the heap's price and the reward, which is 593 coins for the heap above.

From here, follow the yellow hints, or switch the crew back on. The help says how to get each mineral for the other orders.

## The rules

### Brine
- **Every mineral is conserved to the gram.** What has come from the sea always equals what's in brine, crusts and heaps, plus what has been shipped or has gone back to the sea. Water balances too, counting rain and evaporation. The ledger shows where every gram has gone.
- **Evaporation removes only water, and rain adds only water,** each just as much as that hour's sky says. Rain falls only in the wet hours of a shower or a storm, and brine dries at all other times.
- **Brine that flows takes its share of each mineral with it,** rounded down to a gram, and all of it arrives. Flowing moves no crust.
- **A closed pond keeps its minerals,** unless it's raked, and only the weather changes its water. A pond is closed if it's ringed by walls and shut gates that the water on neither side tops.
- **A mineral settles when its own concentration is past its limit, and only then.** Just the excess settles.
- **In seawater, chalk settles first, then salt, then bitter salts.** As a tonne of it dries, two thirds of each has settled before the next begins. That's their real order, but their limits are chosen for play.

### Ponds and the crew
- **The weather** is forecast in the top bar. There's a storm on the sixth day, and rain dissolves a crust of salt. Strong brine, salt and heaps keep their colors at night and in a storm.
- **No gate opens by itself,** but one drops shut when its water stops.
- **Only you build.** You can draw walls, which are 135 mm high, fit gates in them, and dig away anything but the outer dike. A tool marks just the walls and gates that it will change.
- **The crew works the gates and rakes the pans,** even in ponds that you make. It uses the gates that lead down to a lower terrace from where a pond's water lies. It never promises or tips a heap.
- **You take over** when you work a gate or rake anything, and the crew then stands down and leaves you hints. Promising and tipping leave it at work.
- **A pond's card** shows, when you point at it, its greatest depth and how near each mineral is to its limit. A bar is full just when one of the pond's plots has a millimeter or more of brine that can't hold another gram of that mineral. The title names the last mineral to get there, but "Nearly ready to salt" goes before chalk.

### Heaps
- **A heap holds just what one stroke, or one salter's job, has raked,** until it's in a tip. That's exactly the crust that left the ground, and no brine. No weather or flood changes it.
- **A heap that's still being raked is left alone.** It can't be sold, and nobody else adds to it.
- **Its purity is its share of salt,** rounded down to a hundredth of a percent, and is 100% only if there's nothing else in it. That's what its label shows, whatever it's promised for. A clean heap is white, a chalky one is gray and a bitter one is amber, the more so the less pure it is.
- **Its price goes by its purity.** Seawater that's simply dried is 75% salt, and the boat pays twenty times as much for 96%.
- **There's always a place for a new heap.** Only a full yard sells a heap to make room, and it picks the oldest finished one that isn't promised.
- **The boat holds four heaps.** It loads promised ones first, oldest first, even if that leaves fewer than four on show. Then it buys the oldest of the rest, down to four on show. Every heap that's sold, promised or not, is paid for at its price and booked as shipped.

### Tipping
With Tend, drag a finished heap onto another and let go, to make one load of them or to blend them.
- **The joined heap** has exactly the grams of each mineral that the two had, and keeps the second's place and age. The first's place is empty. No other heap changes, nothing is sold, and the coins, orders and promises stay as they were.
- **It can't be undone,** so while the first is held over the second, the card gives the weight, purity, grade and price that they'd make, and any order that it would suit. After the tip, a message says the same.
- **A tip is refused** if the heap in hand has been sold, if either heap is still being raked, or if either is promised. That's decided as you let go. The card and then a message give the first of those reasons that applies.
- **A heap that's carried is still in the yard,** so the boat or a full yard may sell it. A new heap in its place is never tipped instead.
- **Once a drag has left its heap,** letting go anywhere but on another heap changes nothing, even on a gate or back where it began. A press on a heap that only trembles is a click on that heap.

### Orders
Each mineral has three orders, open one at a time. Each gives a weight of heaps, the least share of that mineral in each heap, the days allowed and a reward in coins. The yellow Orders button opens the list, which rounds weights down to a kilogram, and the clock runs on behind it.

| Mineral | First | Second | Third |
|-|-|-|-|
| Salt | 3 t, 96%, 2 days, 200 | 12 t, 97%, 6 days, 1,000 | 10 t, 97.5%, 10 days, 3,000 |
| Chalk | 2 t, 90%, 2 days, 200 | 5 t, 95%, 6 days, 800 | 8 t, 99%, 12 days, 2,000 |
| Bitter salts | 2 t, 30%, 4 days, 400 | 5 t, 35%, 8 days, 1,200 | 8 t, 41%, 12 days, 3,000 |

- **A heap suits an order** if it reaches that share, with no rounding. Its card and the message after raking name the order.
- **A click with Tend promises a heap** to the open order that it suits, and gives it a flag. Another click takes it back. A heap that's still being raked, one that suits no order and a fifth are refused, with the first of those reasons that applies. For a heap that suits none, the message names the order whose share it has the greatest part of.
- **A promised heap stays as it is,** and leaves the yard only on the boat. Its whole weight then counts toward its order, once. No other sale counts.
- **Once the weight is reached,** the reward is paid, the page says so, and that mineral's next order opens from zero, with its full time. Heaps that were promised to the old order pass to the new one if they reach its share. Otherwise, or after the third, they're freed. Nothing else but your click undoes a promise.
- **A late order stays open, for half its reward.** One that opens on day 1 with 2 days is due by the end of day 3. The day that its last heap is loaded decides, and not the day of the promise.
- **When all nine are filled,** the page celebrates once, with confetti and a message that gives the day and how many were on time. Play goes on.

### Pointing and dragging
- **A finger or the keyboard can stand in for the mouse.** Tab to the works, and the arrows move a cursor, which reaches every heap. Space clicks, or drags while it's held.
- **A pointer is on the heap, or the heap's label, that's seen under it.** Labels lie over heaps, and over any pond or gate. Where no heap or label is seen, a near miss counts for the heap whose outline is nearest.
- **Tend works a gate** only if the press both begins and ends at that gate.
- **The wheel, plus and minus zoom,** and so does a pinch with both fingers on the picture. Zoomed in, a drag with Tend moves the view, unless it starts on a heap.
- **If the picture moves under a pointer,** the card, the marks and letting go follow what's under it now. A rake takes the plot that it's now on, and none between.
- **A drag is broken off,** with any tool, by Escape, a dialog that opens, losing the works to another tab, or a second finger anywhere on the page. It doesn't matter which finger lands first, so a pinch never uses a tool. The drag then never tips, promises, builds, digs or works a gate, and what a rake has already gathered stays as a finished heap.

### The window
These hold from 320×568 up, either way round.
- **The card and every button are whole and clear,** the card hides no hint, and the heaps' labels stand apart. On a touch screen, the bars' buttons are at least 44 pixels each way. On a phone the toolbar is two rows upright and one sideways.
- **With no zoom, the bars hide no pond, gate or place in the yard.** The picture shrinks or moves as far as that takes.
- **A message may cover ponds and heaps,** but never the card or a button, even a dialog's. If the messages don't all fit, the older ones are scrolled to.
- **The ledger shows every figure and name in full,** and scrolls sideways if it has to.

### What's kept
The browser keeps the works, with no button to press, and no time passes while the page is closed.
- **A reload or a later visit** brings back the brine, crusts, walls, gates, currents, heaps and their order of age, orders, promises, coins, ledger, clock, forecast, boat, crew's switch and pace, all as they stood at one moment. The birds, the salters' places, the tool and the zoom start afresh, and there's no welcome.
- **It loses at most the last half second of play,** and no promise, no tip, no filled order and nothing if the game was paused. A browser that's killed may lose a minute.
- **An unfinished stroke or job** comes back as a finished heap. A salter rakes the rest of its pan into a new one, however little is left.
- **Start again** asks first, with the clock stopped. It gives what a first visit does: the starting works with new weather, no coins and the first three orders, at the usual pace and with the crew on.
- **A save from before there were orders** opens as it was, with the first three, which count their days from its current day.
- **If what's saved can't be read, or its books don't balance,** a new works takes its place and is saved over it, and the page says which it was. If the browser won't save, play goes on, and the page says so once and keeps trying.
- **With two tabs,** the one opened last has the works. The other stops, says so, and offers to take them back as they now stand.

## What is proved
`stet prove` shows that these parts of the rules hold for every input. The proofs don't rule out a panic or a hang, and they stop short of what the page prints and draws.

- **Brine.** All six rules under "Brine" are proved of the works' own count of grams.
- **Ponds.** No gate opens by itself, and neither the weather nor the crew builds or takes away a wall or a gate. A bar on a pond's card is full just when the rule says.
- **Heaps.** It's proved what a heap holds, what its purity is, and that it's left alone while it's being raked. However a stroke ends, it reports its own heap. Every raker finds a place, and nothing is sold to make room while a place is empty. The boat loads promised heaps before any others, and a heap that's sold is paid for and booked.
- **Tipping.** It's proved when a tip is refused, and that nothing changes then, or if the carried heap isn't over another. Otherwise the joined heap is as the rule says, and is the one that was worked out for the card.
- **Orders.** It's proved when a heap can be promised, that it then stays as it is, and what counts toward an order. So are the reward, on time or late, the opening of the next order, and which promises pass to it. No order is skipped or filled twice, and raking, tipping, the crew and the weather never undo a promise.
- **A stroke that's broken off** changes no gram, wall, gate or promise as it ends. Moving, zooming and letting go then change nothing until the next press.
- **What's saved** reads back as it was, with every heap finished. A save whose books don't balance is never loaded, and all that's proved above holds of one that is. Start again only happens after a yes, and a tab never saves without having checked that it has the works.
- **The spot that's chosen for a hint** is clear of the card.

The compiler also checks who may do what. Once the works are laid out or loaded, only the passing of time moves, dries or settles brine. Only the player and the crew rake, only the player tips or promises, and only the boat delivers to an order.

Some things are checked as the game runs, wherever the compiler hasn't proved them: that no count of grams is negative or overflows, and that an index is in range. Each save and load also checks that the dike stands, that the yard's order has each place once, that the coins, clocks and currents are in range, that each promised heap suits an order, and that the orders are dated no later than today and have had no more weight than was shipped. Coins aren't checked against what was shipped, since the books don't keep each sale's grade.

## What is only tested
Every other rule is only tested. So are these, which the proved ones rest on.
- **Brine.** It isn't proved which sky a day has, how high a wall is, or what flows once a gate is open or a wall is topped.
- **Heaps.** It isn't proved which plots get raked, what the prices are, or which heap is the oldest, and so is sold or loaded first. Nor is it proved that a sold heap is told from the next one in its place, or that only a sale or a reward changes the coins.
- **Orders.** Only tests check the figures in the table, when the boat calls and loads, and that the page undoes a promise only at your click.
- **Pointing.** Only tests check which heap or gate a press is on, when a drag has left its heap, and which reason a refusal gives. Nor is it proved that each cause of breaking off does break off a drag, or that a pinch starts no new one.
- **Saving.** Only tests check when the page saves, that loaded works go on as the original would, and that a tab's check for the works is right and is made again for every save.
- **The page.** Finding a pond for its card is only tested, and so is measuring the card and the hints.

The page's tests read its text, look at its picture and play through the first heap above. They try the layout in nineteen windows, with a touch screen and without. Touch is emulated in Chromium, and no real phone has been tried. Ripples, foam, cloud shadows, wind, confetti and other fine detail have only been looked at. The game has only been run on a GPU that's drawn in software, so its frame rate on a real one hasn't been measured.

## The code
It's all in site/src, but for site/style.css.
- **The works** are in rules/, in whole numbers. Every gram is in one `Stock`, whose fields no other module can write. Start with plot.stet, stock.stet and works.stet, which have the claims about brine. Their lemmas are in rules/proofs, and orders.stet has the nine orders.
- **The world,** in world.stet, adds the crew, the yard, the boat and the flock. yard.stet has the rules about heaps, and yard/ has its claims' words, its lemma and its saved form. scenery.stet has what raking looks like, and places.stet says where things stand on the land.
- **The player's tools** are in hand.stet. sight.stet says where heaps and labels are seen, and so which one a pointer is on.
- **The page** is app.stet and panels/. game.stet has the works that are being played, and game/presses.stet follows a press to each of its endings. camera.stet has the zoom, and news.stet the messages. The card's size is in panels/card_size.stet, and the layout follows from that.
- **The picture** is painted by draw/, starting from scene.stet. There are no images, since each shape is cut out by a shader.
- **Saving** is in saved.stet, which turns a world into text and back, and keeper.stet, which keeps that in the browser. If you change a type that's saved, run `stet accept`. golden/ has a save from before there were orders.
- **Tests** lie beside the module that they test, or in page_tests/ if they open the page, where each subject has one file. Their helpers are in testing/: player.tests plays the page, worlds.tests sets up a world, and saves.tests edits a save. The .fakes files let those helpers reach private fields.

The page uses Stet's look, icons, dialog, toasts, tooltips, shortcuts, data_table and gestures. The orders are the look's list and not a data_table, since each is a few sentences and a bar, with no columns to compare. It leaves out extra/zoomable, which enlarges finished markup and pans at any drag. Here the shaders redraw at each zoom, and the tools need the drags. It leaves out extra/sortable for tipping, since that reorders rows of markup, and the heaps are drawn by the GPU and keep their places. It leaves out widgets/floating for the hints, since that keeps a box inside the window but not clear of another box. It uses `Storage` and not a slot, which would have every tab follow each save, and doesn't say why a value couldn't be read.
