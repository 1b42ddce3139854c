// The yard where raked salt is heaped up and sold. The heaps themselves are in the Stock.
import json { Json }
import shading { Vec2, exp, mix, vec2 }
import ./rules/heap
import ./rules/land { PlotId }
import ./rules/minerals { Mineral, Minerals }
import ./rules/stock { HeapId, Stock, heap_count }

pub const toss_seconds: F32 = 1.5
const kept_on_show = 4

// In plots.
pub const heap_spacing: F32 = 1.66

// A rake can't lift a dusting of fewer grams than this.
const least_raked = 1000

// A plot's crust as it's seen flying to its heap. The Stock has moved it already.
pub data Toss { from: PlotId, to: HeapId, crust: Minerals, age: F32 = 0 }

// A salter goes by its number in the crew.
pub type Raker = player | salter(Int)

// `shown_tonnes` follows each heap's weight, so that a heap is seen to grow and shrink. `furrows`
// says how fresh the marks of a rake are on each plot, from 1 down to 0. `by_age` has every place,
// in the order that their last heaps were started. `growing` has the place of each heap that's
// still being raked, which is kept for its raker until the stroke or job is over.
pub type Yard {
  pub readonly coins: Int = 0,
  pub readonly tosses: List<Toss> = [],
  pub readonly shown_tonnes: List<F32>,
  pub readonly furrows: List<F32> = List.filled(land.plot_count, F32(0)),
  by_age: List<HeapId>,
  growing: Map<Raker, HeapId> = Map(),
}
  claim every id in 0..heap_count { @by_age.has(id) }
  // No two rakers share a heap.
  claim every raker, place in @growing {
    every other, other_place in @growing { raker == other or place != other_place }
  }

pub fn Yard.place_kept_for(self, raker: Raker) -> HeapId? { @growing.get(raker) }

// The yard and its heaps at one moment, for claims to compare with another.
pub spec data Snapshot { yard: Yard, stock: Stock }

pub spec fn Yard.with_stock(self, stock: Stock) -> Snapshot { Snapshot { yard: self, stock } }

// The heap of the stroke or job that a raker has under way, if that has raked anything yet.
pub spec fn Snapshot.heap_of(self, raker: Raker) -> Minerals? {
  if @yard.place_kept_for(raker) is some(id) { @stock.heaps[id] } else { none }
}

pub spec fn Snapshot.raked_by(self, raker: Raker, mineral: Mineral) -> Int {
  if @heap_of(raker) is some(pile) { pile.grams(mineral) } else { 0 }
}

pub spec fn Snapshot.in_crusts(self, mineral: Mineral) -> Int { @stock.in_crusts(mineral) }

spec fn Snapshot.has_room(self) -> Bool {
  any id in 0..heap_count { @stock.heaps[id].weight() == 0 and not @yard.is_growing(id) }
}

pub spec fn Snapshot.has_spared(self, raker: Raker, before: Snapshot) -> Bool {
  @yard.place_kept_for(raker) == before.yard.place_kept_for(raker)
    and @heap_of(raker) == before.heap_of(raker)
}

pub spec fn Snapshot.has_spared_all_but(self, raker: Raker, before: Snapshot) -> Bool {
  every other: Raker { other == raker or @has_spared(other, before) }
}

// Whether all the crust that has left the ground is on this raker's one heap, and nothing else is.
pub spec fn Snapshot.is_raking_by(self, raker: Raker, before: Snapshot) -> Bool {
  @has_spared_all_but(raker, before)
    and (before.heap_of(raker) is none
      or @yard.place_kept_for(raker) == before.yard.place_kept_for(raker))
    and every mineral: Mineral {
      @raked_by(raker, mineral) - before.raked_by(raker, mineral)
        == before.in_crusts(mineral) - @in_crusts(mineral)
    }
}

pub fn Yard.new(stock: Stock) -> Yard {
  Yard.restored(KeptYard { coins: 0, by_age: List.filled_by(heap_count, id => HeapId(id)) }, stock)
}

// What a reload keeps. Nobody is raking after one, so every heap comes back finished.
pub data KeptYard is Json { coins: Int, by_age: List<HeapId> }
  where coins >= 0 and by_age.size == heap_count and every id in 0..heap_count { by_age.has(id) }

pub fn Yard.kept(self) -> KeptYard { KeptYard { coins: @coins, by_age: @by_age } }

pub fn Yard.restored(kept: KeptYard, stock: Stock) -> Yard {
  Yard { coins: kept.coins, shown_tonnes: stock.heaps.map(tonnes), by_age: kept.by_age }
}

pub spec fn Yard.agrees_with(self, kept: KeptYard) -> Bool {
  @coins == kept.coins and @by_age == kept.by_age
}

fn tonnes(minerals: Minerals) -> F32 { F32(minerals.weight()) / 1_000_000 }

pub fn place_of(id: HeapId) -> Vec2 { vec2(3.6 + F32(id) * heap_spacing, -1.75) }

pub fn Yard.is_growing(self, id: Int) -> Bool { @growing.any((_, place) => place == id) }

// Empty places are used in turn. In a full yard, the oldest finished heap is sold to make room.
fn Yard.start_heap(edit self, raker: Raker, edit stock: Stock) -> HeapId {
  claim @place_kept_for(raker) == result and stock.heaps[result] == Minerals {}
  claim stock.plots == old stock.plots
  claim if (old @with_stock(stock)).has_room() { stock.shipped == old stock.shipped }
  claim @with_stock(stock).has_spared_all_but(raker, old @with_stock(stock))

  id = @by_age.first_where(it => stock.heaps[it].weight() == 0 and not @is_growing(it))
    else @by_age.first_where(it => not @is_growing(it))
    else panic("There are more places than rakers.")
  @sell(id, edit stock)
  @by_age = @by_age.filter(it => it != id) + [id]
  @growing[raker] = id
  id
}

// Ends a stroke or a job, and returns its heap if it raked anything.
pub fn Yard.finish_heap(edit self, raker: Raker, stock: Stock) -> Minerals? {
  claim result == (old self).with_stock(stock).heap_of(raker) and @place_kept_for(raker) is none
  claim every other: Raker {
    other == raker or @place_kept_for(other) == (old self).place_kept_for(other)
  }

  stock.heaps[try @growing.swap_remove(raker)]
}

// The oldest finished heap, unless it's one of the few that are kept on show.
pub fn Yard.next_for_sale(self, stock: Stock) -> HeapId? {
  claim if result is some(id) { not @is_growing(id) }

  standing = @by_age.filter(id => stock.heaps[id].weight() > 0)
  standing[..max(standing.size - kept_on_show, 0)].first_where(id => not @is_growing(id))
}

pub fn Yard.sell(edit self, id: HeapId, edit stock: Stock) {
  proved require not @is_growing(id)
  claim every raker: Raker { @with_stock(stock).has_spared(raker, old @with_stock(stock)) }
  claim @coins == old @coins + heap.price((old stock.heaps)[id]) and stock.heaps[id] == Minerals {}

  @coins += heap.price(stock.ship(id))
}

// Rakes a plot into a raker's heap. That's only started once there's something to put on it.
pub fn Yard.rake(edit self, raker: Raker, plot: PlotId, edit stock: Stock) {
  claim @with_stock(stock).is_raking_by(raker, old @with_stock(stock))
  claim stock.plots[plot].crust.weight() < least_raked
  claim if (old @with_stock(stock)).has_room() { stock.shipped == old stock.shipped }

  crust = stock.plots[plot].crust
  if crust.weight() < least_raked { return }
  id = @growing.get(raker) else @start_heap(raker, edit stock)
  stock.rake(plot, id)
  @tosses.push(Toss { from: plot, to: id, crust })
  @furrows[plot] = 1
}

pub fn Yard.animate(edit self, stock: Stock, seconds: F32) {
  for edit toss in @tosses { toss.age += seconds }
  @tosses.retain(toss => toss.age < toss_seconds)
  for edit furrow in @furrows { furrow = max(furrow - seconds / 40, 0) }
  for id, pile in stock.heaps {
    @shown_tonnes[id] = mix(tonnes(pile), @shown_tonnes[id], exp(seconds * -1.6))
  }
}
