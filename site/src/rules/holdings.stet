// How much a group of plots holds. This is only for claims, and the group can be any plots at all.
import ./brine { Substance }
import ./land { Place, PlotId, plot_count }
import ./minerals { Grams }
import ./plot { Plot }
import ./stock { Stock }

part proofs/holdings

pub spec fn is_inside(place: Place, pond: [PlotId]) -> Bool { place is :plot(id) and pond.has(id) }

// All that a plot has of a substance, in its brine or its crust.
pub spec fn on_plot(plot: Plot, substance: Substance) -> Int {
  match substance {
    :water => plot.brine.water
    :mineral(mineral) => plot.grams(mineral)
  }
}

// The same for a pond.
pub spec fn in_pond(stock: Stock, pond: [PlotId], substance: Substance) -> Int {
  opaque

  over_pond(pond, by_plot(stock, substance))
}

spec fn by_plot(stock: Stock, substance: Substance) -> [Int] {
  stock.plots.map(plot => on_plot(plot, substance))
}

// Given an amount for each plot, adds up the pond's. A plot that's listed twice counts once.
pub spec fn over_pond(pond: [PlotId], amounts: [Int]) -> Int {
  require amounts.size == plot_count

  in_first(plot_count, pond, amounts)
}

spec fn in_first(count: Int, pond: [PlotId], amounts: [Int]) -> Int {
  require 0 <= count <= plot_count and amounts.size == plot_count

  if count == 0 { return 0 }
  in_first(count - 1, pond, amounts) + (if pond.has(count - 1) { amounts[count - 1] } else { 0 })
}

// Whether each pond that has both of these places, or neither, still holds what it did.
pub spec fn has_stayed_between(a: Place, b: Place, now: Stock, before: Stock) -> Bool {
  every pond: List<PlotId> {
    every substance: Substance {
      if is_inside(a, pond) == is_inside(b, pond) {
        in_pond(now, pond, substance) == in_pond(before, pond, substance)
      }
    }
  }
}
