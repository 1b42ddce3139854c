// The yard where raked salt is heaped up, tipped together, promised and sold. The heaps themselves
// are in the Stock. The claims here are in the words of yard/snapshot.stet.
import json { Json }
import ./rakers { Raker }
import ./rules/heap
import ./rules/land { PlotId }
import ./rules/minerals { Grams, Mineral, Minerals }
import ./rules/orders { Order, Orders }
import ./rules/stock { HeapId, Stock, heap_count }
import ./scenery { Scenery }

part yard/kept, yard/proofs, yard/snapshot

const kept_on_show = 4
pub const most_promised = 4

// A rake can't lift a dusting of fewer grams than this.
const least_raked = 1000

pub type Yard {
  pub readonly coins: Int = 0,
  pub readonly orders: Orders,

  // Each of these heaps is for the one open order that it suits.
  pub readonly promised: List<HeapId> = [],
  pub readonly scenery: Scenery,

  // Every place, in the order that their last heaps were started.
  by_age: List<HeapId>,

  // The place of each heap that's still being raked, which is kept for its raker until the stroke
  // or job is over.
  growing: Map<Raker, HeapId> = Map(),

  // How many heaps have been started in each place since the page opened, for a Grip to go by.
  starts: [Int; heap_count] = [0; heap_count],
}
  claim every id in 0..heap_count { @by_age.has(id) }
  // No two rakers share a heap.
  claim every raker, place in @growing {
    every other, other_place in @growing { raker == other or place != other_place }
  }
  // Only finished heaps are promised, each once, and no more than four.
  claim @promised.size <= most_promised and are_distinct(@promised)
  claim every _, place in @growing { not @promised.has(place) }

fn are_distinct(ids: [HeapId]) -> Bool {
  every id in 0..heap_count { ids.count(it => it == id) <= 1 }
}

pub fn Yard.new(stock: Stock) -> Yard {
  Yard {
    orders: Orders(0),
    scenery: Scenery(stock),
    by_age: List.filled_by(heap_count, id => HeapId(id)),
  }
}

pub fn Yard.place_kept_for(self, raker: Raker) -> HeapId? { @growing.get(raker) }

pub fn Yard.is_growing(self, id: Int) -> Bool { @growing.any((_, place) => place == id) }

pub fn Yard.is_promised(self, id: HeapId) -> Bool { @promised.has(id) }

fn Yard.is_free(self, id: HeapId) -> Bool { not @is_growing(id) and not @is_promised(id) }

pub fn Yard.animate(edit self, stock: Stock, seconds: F32) { @scenery.animate(stock, seconds) }

// ## Raking

// Rakes a plot into a raker's heap. That's only started once there's something to put on it.
pub fn Yard.rake(edit self, raker: Raker, plot: PlotId, edit stock: Stock) {
  claim @with_stock(stock).is_raking_by(raker, old @with_stock(stock))
  claim stock.plots[plot].crust.weight() < least_raked
  claim if (old @with_stock(stock)).has_room() { stock.shipped == old stock.shipped }

  crust = stock.plots[plot].crust
  if crust.weight() < least_raked { return }
  id = @growing.get(raker) else @start_heap(raker, edit stock)
  stock.rake(plot, id)
  @scenery.show_raking(plot, id, crust)
}

// The oldest place whose heap is neither promised nor still being raked.
fn Yard.oldest_free_place(self) -> HeapId? {
  claim result is some(id) and @is_free(id)

  proof a_place_is_free(self)
  @by_age.first_where(it => @is_free(it))
}

// Empty places are used in turn. A full yard sells its oldest finished heap that isn't promised.
fn Yard.start_heap(edit self, raker: Raker, edit stock: Stock) -> HeapId {
  claim @place_kept_for(raker) == result and stock.heaps[result] == Minerals {}
  claim stock.plots == old stock.plots
  claim if (old @with_stock(stock)).has_room() { stock.shipped == old stock.shipped }
  claim @with_stock(stock).has_spared_all_but(raker, old @with_stock(stock))
  claim @with_stock(stock).has_left_promises(old @with_stock(stock))

  id = @by_age.first_where(it => stock.heaps[it].weight() == 0 and @is_free(it))
    else @oldest_free_place()
    else panic("There are more places than rakers and promises.")
  @sell(id, edit stock)
  @by_age = @by_age.filter(it => it != id) + [id]
  @growing[raker] = id
  @starts[id] += 1
  id
}

// Ends a stroke or a job, and returns its heap if it raked anything.
pub fn Yard.finish_heap(edit self, raker: Raker, stock: Stock) -> Minerals? {
  claim result == (old self).with_stock(stock).heap_of(raker) and @place_kept_for(raker) is none
  claim every other: Raker {
    other == raker or @place_kept_for(other) == (old self).place_kept_for(other)
  }

  claim identical(@orders, old @orders) and @promised == old @promised

  stock.heaps[try @growing.swap_remove(raker)]
}

// ## Promising

pub type PromiseRefusal = unfinished | unsuited(Minerals) | too_many

// Promises a heap to the order that it suits, or takes it back if it's promised already.
pub fn Yard.toggle_promise(edit self, id: HeapId, stock: Stock) -> PromiseRefusal? {
  spec before = old self
  spec can_promise = not before.is_growing(id)
    and before.orders.suited_by(stock.heaps[id]) is not none
    and before.promised.size < 4
  claim (result is none) == (before.is_promised(id) or can_promise)
  claim @is_promised(id) == (can_promise and not before.is_promised(id))
  claim every other: HeapId {
    other == id or @is_promised(other) == before.is_promised(other)
  }

  claim identical(self, Yard { ..before, promised: @promised })

  if @is_promised(id) {
    @promised = @promised.filter(it => it != id)
    return none
  }

  if @is_growing(id) { return :unfinished }
  if @orders.suited_by(stock.heaps[id]) is none { return :unsuited(stock.heaps[id]) }
  if @promised.size == most_promised { return :too_many }
  @promised.push(id)
  none
}

pub fn Yard.promised_to(self, order: Order, stock: Stock) -> Grams {
  @promised
    .map(id => stock.heaps[id])
    .filter(pile => order.terms.are_met_by(pile))
    .sum(pile => pile.weight())
}

// ## Tipping

// A heap that the player has taken hold of. It may be sold meanwhile, and its place used again, so
// this says which of that place's heaps it is.
pub type Grip { pub readonly place: HeapId, start: Int }

pub fn Yard.grip(self, place: HeapId) -> Grip { Grip { place, start: @starts[place] } }

fn Yard.still_has(self, held: Grip, stock: Stock) -> Bool {
  stock.heaps[held.place].weight() > 0 and @grip(held.place) == held
}

pub fn Yard.can_lift(self, held: Grip, stock: Stock) -> Bool {
  @still_has(held, stock) and @is_free(held.place)
}

// The heap that a tip makes, or why it can't be made.
pub type TipOutcome = makes(Minerals) | refused(TipRefusal)
pub type TipRefusal = sold | unfinished | promised

pub fn Yard.foresee_tip(self, held: Grip, onto: HeapId, stock: Stock) -> TipOutcome {
  claim (result is :makes(_))
    == (@grip(held.place) == held and every id in [held.place, onto] {
      stock.heaps[id].weight() > 0
        and not @promised.has(id)
        and every raker: Raker { @place_kept_for(raker) != id }
    })

  if not @still_has(held, stock) or stock.heaps[onto].weight() == 0 { return :refused(:sold) }
  if @is_growing(held.place) or @is_growing(onto) { return :refused(:unfinished) }
  if @is_promised(held.place) or @is_promised(onto) { return :refused(:promised) }
  :makes(stock.heaps[held.place].plus(stock.heaps[onto]))
}

// The yard itself doesn't change, so the joined heap has the age of the one that's tipped onto.
pub fn Yard.tip(self, held: Grip, onto: HeapId, edit stock: Stock) -> TipOutcome {
  proved require held.place != onto
  claim result == @foresee_tip(held, onto, old stock)
  claim if result is :makes(pile) {
    stock.has_tipped(held.place, onto, old stock) and stock.heaps[onto] == pile
  } else {
    identical(stock, old stock)
  }

  // No tip spoils a promise, or a heap that's being raked.
  claim @with_stock(stock).has_left_promises(@with_stock(old stock))
  claim every raker: Raker { @with_stock(stock).has_spared(raker, @with_stock(old stock)) }

  outcome = @foresee_tip(held, onto, stock)
  if outcome is :makes(_) { stock.tip(held.place, onto) }
  outcome
}

// ## Selling

// The oldest promised heap. Failing that it's the oldest finished heap, unless that's one of the
// few that are kept on show.
pub fn Yard.next_for_sale(self, stock: Stock) -> HeapId? {
  claim if result is some(id) { not @is_growing(id) }
  claim @promised.is_empty() or result is some(id) and @is_promised(id)
  claim every place, id in @by_age {
    if @is_promised(id) and every older in @by_age[..place] { not @is_promised(older) } {
      result == id
    }
  }

  if @by_age.first_where(id => @is_promised(id)) is some(id) { return id }
  standing = @by_age.filter(id => stock.heaps[id].weight() > 0)
  standing[..max(standing.size - kept_on_show, 0)].first_where(id => not @is_growing(id))
}

// Sells a heap to the boat. If it was promised, it counts toward its order.
pub fn Yard.load(edit self, id: HeapId, today: Int, edit stock: Stock) {
  spec before = old @with_stock(stock)
  proved require not @is_growing(id) and @with_stock(stock).can_keep_promises()
  claim every raker: Raker { @with_stock(stock).has_spared(raker, before) }
  claim @with_stock(stock).has_loaded(id, today, before)

  if @is_promised(id) {
    @coins += @orders.deliver(stock.heaps[id], today)

    // If that filled the order, the next one may ask for more than a promised heap has.
    @promised = @promised.filter(it => it != id and @orders.suited_by(stock.heaps[it]) is not none)
  }

  prove every other: HeapId {
    @is_promised(other)
      == (other != id
        and before.yard.is_promised(other)
        and @orders.suited_by(stock.heaps[other]) is not none)
  }

  @sell(id, edit stock)
  prove every other: HeapId {
    other == id or identical(stock.heaps[other], before.stock.heaps[other])
  }
}

fn Yard.sell(edit self, id: HeapId, edit stock: Stock) {
  proved require @is_free(id)
  claim @with_stock(stock).has_left_promises(old @with_stock(stock))
  claim every raker: Raker { @with_stock(stock).has_spared(raker, old @with_stock(stock)) }
  claim @coins == old @coins + heap.price((old stock.heaps)[id]) and stock.heaps[id] == Minerals {}

  @coins += heap.price(stock.ship(id))
}
