# Gates of the Salt Pans

A seaside salt works in the browser, written in Stet and drawn by WebGPU. Seawater steps down through shallow ponds, and turns from blue through green to pink as the sun strengthens it. Chalk settles first, salt next and bitter salts last, so each batch has to move on at the right moment. A day lasts 48 seconds, and there's a storm on the sixth.

    stet run     # serves it at http://127.0.0.1:8080
    stet prove   # proves the claims
    stet test    # runs the tests, some of them in Chromium

## What you can do
- **Watch.** Four salters work the gates and rake the pans, flamingos follow the green brine, and a boat buys the heaps. You can pause, hurry and zoom.
- **Take over.** Click a gate or rake a pond, and the crew stands down and leaves you hints. A gate drops shut when its water stops.
- **Rake.** A clean heap is white, a chalky one is gray and a bitter one is amber. Seawater that's simply dried is 75% salt, and the boat pays twenty times as much for 96%.
- **Build.** Draw walls, fit gates and dig them away. The crew works the ponds that you make, by the gates that lead down to a lower terrace. Only the outer dike can't be dug.
- **Look closer.** Point at a pond to see how near each mineral is to its limit, or open the ledger to see where every gram has gone.

Nothing is saved, so a reload starts a new works with new weather. The minerals settle in their real order, but their limits are chosen for play.

## Its rules
Water and minerals are counted in whole grams, in one `Stock`, whose fields no other module can write.

These are **proved**:
- **Every mineral is conserved to the gram.** What has come from the sea always equals what's in brine, crusts and heaps, plus what has been shipped or has gone back to the sea. Water balances too, counting rain and evaporation.
- **Evaporation removes only water,** and rain adds only water. Moving brine never changes a crust.
- **A mineral settles when its own concentration is past its limit, and only then.** Just the excess settles, and after each tick no brine is past any limit. A tonne of seawater, however far it has dried, is never past salt's limit before chalk's, or past the bitter salts' before salt's.
- **A heap's purity is the share of salt in what was raked.** Raking a plot adds exactly its crust to the heap, and no brine. Purity is the heap's salt over its weight, rounded down to a hundredth of a percent, and is 100% only if there's nothing else in it.
- **No weather or flood changes a heap.**

These are **only tested**:
- How much water flows, dries and falls, that walls hold it until it's over their tops, and that rain dissolves a crust of salt.
- Which plots a stroke rakes and into which heap, the other tools, grades and prices.
- The crew, its hints, the boat, the flamingos and the forecast.
- What the page shows. Its tests read the text, and look in the picture for the brines, crusts, walls, gates, heaps, salters, birds, boat, buildings, night and rain.

Ripples, foam, cloud shadows, wind and other fine detail have only been looked at. It has only been run on a GPU that's drawn in software, so its frame rate on a real one hasn't been measured.

## The code
It's all in site/src.
- rules/ has the works, in whole numbers. Start with plot.stet and stock.stet, which have most of the claims.
- world.stet adds the crew, the yard, the boat and the flock, and hand.stet has the player's tools.
- draw/ paints it all, starting from scene.stet. There are no images, since each shape is cut out by a shader.
- app.stet, game.stet and panels/ are the page.

The page uses Stet's look, icons, dialog, toasts, tooltips, shortcuts, data_table and gestures. It leaves out extra/zoomable, which enlarges finished markup and pans at any drag. Here the shaders redraw at each zoom, and the tools need the drags.
