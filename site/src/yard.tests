import random

type Step = rake | finish | call_boat

// The model is a list of the heaps in the yard, oldest first, each with whoever is still raking it.
data Pile { minerals: Minerals, raker: Raker? }

test "heaps are sold oldest first, by the boat or a yard that's full, whoever is raking" (
  seed: Int,
) {
  var stock = Stock(), rng = random.new(seed)
  var yard = Yard(stock), piles = List<Pile>(), shipped = Minerals {}
  for plot in 0..land.plot_count {
    // No two crusts are alike, so the tally of what's shipped tells which heap was sold.
    stock.pour(:sea, :plot(plot), 1_000_000 + plot * 1000)
    stock.evaporate(plot, 2_000_000)
    stock.settle(plot)
    crust = stock.plots[plot].crust

    // Some rakers come far less often than others, and so hold a heap for long.
    raker = [Raker.player, :salter(0), :salter(1)][min(rng.below(12), 2)]
    own = piles.find_where(pile => pile.raker == raker)
    match [Step.rake, :rake, :finish, :finish, :call_boat][rng.below(
      if plot < 80 { 4 } else { 5 }
    )] {
      :rake => {
        yard.rake(raker, plot, edit stock)
        if own is some(k) {
          piles[k].minerals = piles[k].minerals.plus(crust)
        } else {
          if piles.size == heap_count and piles.find_where(it => it.raker is none) is some(oldest) {
            shipped = shipped.plus(piles.remove(oldest).minerals)
          }

          piles.push(Pile { minerals: crust, raker })
        }
      }
      :finish => {
        _ = yard.finish_heap(raker, stock)
        if own is some(k) { piles[k].raker = none }
      }
      :call_boat => {
        if yard.next_for_sale(stock) is some(id) { yard.sell(id, edit stock) }
        if piles[..max(piles.size - 4, 0)].find_where(it => it.raker is none) is some(oldest) {
          shipped = shipped.plus(piles.remove(oldest).minerals)
        }
      }
    }

    expect stock.shipped == shipped
    expect piles.all(pile => stock.heaps.has(pile.minerals))
  }
}
