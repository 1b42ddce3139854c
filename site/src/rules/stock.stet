// Every gram of water and mineral in the works, with a tally of what has come and gone. Other
// modules can only change a Stock through these methods, so its books balance whatever they do.
import json { Json }
import ./brine { Brine, Substance, seawater }
import ./holdings { has_stayed_between }
import ./land { Place, PlotId, plot_count }
import ./minerals { Grams, Mineral, Minerals }
import ./plot { Plot, is_past_limit, is_saturated, is_within_limits }

// The yard has this many places for heaps.
pub const heap_count = 10
pub type HeapId = Int where 0 <= it < heap_count

pub type Stock {
  pub readonly plots: List<Plot>,
  pub readonly heaps: List<Minerals>,
  pub readonly from_sea: Brine = Brine {},
  pub readonly to_sea: Brine = Brine {},
  pub readonly shipped: Minerals = Minerals {},
  pub readonly rained: Grams = 0,
  pub readonly evaporated: Grams = 0,
} where plots.size == plot_count and heaps.size == heap_count
  // Each gram of mineral that came from the sea is on a plot, in a heap, shipped or back in the
  // sea.
  claim every mineral in Mineral.all {
    @from_sea.dissolved.grams(mineral)
      == @plots.sum(plot => plot.grams(mineral))
        + @heaps.sum(heap => heap.grams(mineral))
        + @shipped.grams(mineral)
        + @to_sea.dissolved.grams(mineral)
  },
    "doesn't balance"
  claim @from_sea.water + @rained
      == @plots.sum(plot => plot.brine.water) + @to_sea.water + @evaporated,
    "doesn't balance"

// A reader tests the claims above, and refuses a Stock that breaks one.
pub Stock is Json

pub fn Stock.new() -> Stock {
  Stock { plots: List.filled(plot_count, Plot {}), heaps: List.filled(heap_count, Minerals {}) }
}

// What a place gives when it's asked for this much water. A plot gives no more than it has, and
// each mineral goes with the water in proportion. The ditch is pumped into the sea, so it has
// nothing.
pub spec fn Stock.given(self, from: Place, water: Grams, substance: Substance) -> Int {
  match (from, substance) {
    (:plot(id), :water) => min(water, @plots[id].brine.water)
    (:plot(id), :mineral(mineral)) => {
      brine = @plots[id].brine
      brine.dissolved.grams(mineral) * min(water, brine.water) / max(brine.water, 1)
    }
    (:sea, :water) => water
    (:sea, :mineral(mineral)) => water * mineral.in_sea / 1000
    (:ditch, _) => 0
  }
}

// Moves brine, and leaves every crust where it lies.
pub fn Stock.pour(edit self, from: Place, to: Place, water: Grams) {
  // All that's given leaves `from` and reaches `to`, and no other plot's brine changes.
  claim every substance: Substance {
    moved = (old self).given(from, water, substance)
    every id in 0..plot_count {
      @plots[id].brine.grams(substance)
        == (old @plots)[id].brine.grams(substance)
          - (if from == :plot(id) { moved } else { 0 })
          + (if to == :plot(id) { moved } else { 0 })
    }
  }

  claim has_stayed_between(from, to, self, old self) by {
    holdings.pour_stays_between(self, old self, from, to, water)
  }

  claim every id in 0..plot_count { @plots[id].crust == (old @plots)[id].crust }
  claim @heaps == old @heaps

  // The tallies can't be used to hide a leak.
  claim every substance: Substance {
    moved = (old self).given(from, water, substance)
    (from != :sea or @from_sea.grams(substance) == (old @from_sea).grams(substance) + moved)
      and (to is :plot(_) or @to_sea.grams(substance) == (old @to_sea).grams(substance) + moved)
  }

  claim from == :sea or @from_sea == old @from_sea
  claim to is not :plot(_) or @to_sea == old @to_sea
  claim @shipped == old @shipped and @rained == old @rained and @evaporated == old @evaporated

  var poured = Brine {}
  match from {
    :plot(id) => poured = @plots[id].brine.draw_off(water)
    :sea => {
      poured = seawater(water)
      @from_sea = @from_sea.plus(poured)
    }
    :ditch => return
  }

  match to {
    :plot(id) => @plots[id].brine = @plots[id].brine.plus(poured)
    :sea | :ditch => @to_sea = @to_sea.plus(poured)
  }
}

// The sun takes water from one plot, and changes nothing else.
pub fn Stock.evaporate(edit self, id: PlotId, water: Grams) {
  spec before = (old @plots)[id]
  claim @plots[id].brine.water == max(before.brine.water - water, 0)
  claim @evaporated == old @evaporated + min(water, before.brine.water) and @rained == old @rained
  claim @plots[id].brine.dissolved == before.brine.dissolved and @plots[id].crust == before.crust
  claim are_others_same(@plots, old @plots, id) and @heaps == old @heaps

  taken = min(water, @plots[id].brine.water)
  @plots[id].brine.water -= taken
  @evaporated += taken
}

pub fn Stock.rain_on(edit self, id: PlotId, water: Grams) {
  spec before = (old @plots)[id]
  claim @plots[id].brine.water == before.brine.water + water
  claim @rained == old @rained + water and @evaporated == old @evaporated
  claim @plots[id].brine.dissolved == before.brine.dissolved and @plots[id].crust == before.crust
  claim are_others_same(@plots, old @plots, id) and @heaps == old @heaps

  @plots[id].brine.water += water
  @rained += water
}

// This is the only way that a crust grows.
pub fn Stock.settle(edit self, id: PlotId) {
  spec before = (old @plots)[id]
  claim every mineral: Mineral {
    (@plots[id].crust.grams(mineral) > before.crust.grams(mineral))
      == is_past_limit(before.brine, mineral)
  }

  claim every mineral: Mineral { @plots[id].grams(mineral) == before.grams(mineral) }
  claim is_within_limits(@plots[id].brine)
  claim every mineral: Mineral {
    if is_past_limit(before.brine, mineral) { is_saturated(@plots[id].brine, mineral) }
  }

  claim @plots[id].brine.water == before.brine.water

  claim are_others_same(@plots, old @plots, id) and @heaps == old @heaps

  @plots[id] = @plots[id].settled()
}

pub spec fn Stock.in_crusts(self, mineral: Mineral) -> Int {
  @plots.sum(plot => plot.crust.grams(mineral))
}

// A rake can't tell one mineral from another, so the heap gets the whole crust, and no brine.
pub fn Stock.rake(edit self, id: PlotId, heap: HeapId) {
  spec before = (old @plots)[id]
  claim every mineral: Mineral {
    @heaps[heap].grams(mineral) == (old @heaps)[heap].grams(mineral) + before.crust.grams(mineral)
  }

  claim every mineral: Mineral {
    @in_crusts(mineral) == (old self).in_crusts(mineral) - before.crust.grams(mineral)
  }

  claim @plots[id] == Plot { brine: before.brine }
  claim are_others_same(@plots, old @plots, id) and are_others_same(@heaps, old @heaps, heap)

  @heaps[heap] = @heaps[heap].plus(@plots[id].crust)
  @plots[id].crust = Minerals {}
}

// Puts all of one heap on another.
pub fn Stock.tip(edit self, from: HeapId, onto: HeapId) {
  proved require from != onto
  claim @has_tipped(from, onto, old self)

  @heaps[onto] = @heaps[onto].plus(@heaps[from])
  @heaps[from] = Minerals {}
}

// Whether one place has every gram of the two heaps, the other has none, and all else is as it was.
pub spec fn Stock.has_tipped(self, from: HeapId, onto: HeapId, before: Stock) -> Bool {
  (every mineral: Mineral {
    @heaps[onto].grams(mineral)
      == before.heaps[from].grams(mineral) + before.heaps[onto].grams(mineral)
  })
    and @heaps[from] == Minerals {}
    and (every id: HeapId { id == from or id == onto or @heaps[id] == before.heaps[id] })
    and @plots == before.plots
    and (@shipped, @from_sea, @to_sea) == (before.shipped, before.from_sea, before.to_sea)
    and (@rained, @evaporated) == (before.rained, before.evaporated)
}

// Clears a place in the yard, and returns the heap that stood there.
pub fn Stock.ship(edit self, heap: HeapId) -> Minerals {
  claim result == (old @heaps)[heap] and @heaps[heap] == Minerals {}
  claim @plots == old @plots and are_others_same(@heaps, old @heaps, heap)
  claim every mineral: Mineral {
    @shipped.grams(mineral) == (old @shipped).grams(mineral) + result.grams(mineral)
  }

  @shipped = @shipped.plus(@heaps[heap])
  replace(edit @heaps[heap], Minerals {})
}

spec fn are_others_same<T: Equal>(now: [T], before: [T], changed: Int) -> Bool {
  now.size == before.size and every k in 0..now.size { k == changed or now[k] == before[k] }
}
