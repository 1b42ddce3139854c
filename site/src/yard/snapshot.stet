part of yard

// The words that claims about heaps are written in.

// The yard and its heaps at one moment, for claims to compare with another.
pub spec data Snapshot { yard: Yard, stock: Stock }

pub spec fn Yard.with_stock(self, stock: Stock) -> Snapshot { Snapshot { yard: self, stock } }

// The heap of the stroke or job that a raker has under way, if that has raked anything yet.
pub spec fn Snapshot.heap_of(self, raker: Raker) -> Minerals? {
  if @yard.place_kept_for(raker) is some(id) { @stock.heaps[id] } else { none }
}

pub spec fn Snapshot.raked_by(self, raker: Raker, mineral: Mineral) -> Int {
  if @heap_of(raker) is some(pile) { pile.grams(mineral) } else { 0 }
}

pub spec fn Snapshot.in_crusts(self, mineral: Mineral) -> Int { @stock.in_crusts(mineral) }

spec fn Snapshot.has_room(self) -> Bool {
  any id in 0..heap_count { @stock.heaps[id].weight() == 0 and @yard.is_free(id) }
}

// Whether each promised heap has an open order whose share it reaches.
pub spec fn Snapshot.can_keep_promises(self) -> Bool {
  every id in @yard.promised { @yard.orders.suited_by(@stock.heaps[id]) is not none }
}

// Whether the orders, the promises and the promised heaps are all just as they were.
pub spec fn Snapshot.has_left_promises(self, before: Snapshot) -> Bool {
  identical(@yard.orders, before.yard.orders)
    and @yard.promised == before.yard.promised
    and every id in before.yard.promised { @stock.heaps[id] == before.stock.heaps[id] }
}

pub spec fn Snapshot.has_spared(self, raker: Raker, before: Snapshot) -> Bool {
  @yard.place_kept_for(raker) == before.yard.place_kept_for(raker)
    and @heap_of(raker) == before.heap_of(raker)
}

pub spec fn Snapshot.has_spared_all_but(self, raker: Raker, before: Snapshot) -> Bool {
  every other: Raker { other == raker or @has_spared(other, before) }
}

// Whether all the crust that has left the ground is on this raker's one heap, and nothing else is.
pub spec fn Snapshot.is_raking_by(self, raker: Raker, before: Snapshot) -> Bool {
  @has_spared_all_but(raker, before)
    and @has_left_promises(before)
    and (before.heap_of(raker) is none
      or @yard.place_kept_for(raker) == before.yard.place_kept_for(raker))
    and every mineral: Mineral {
      @raked_by(raker, mineral) - before.raked_by(raker, mineral)
        == before.in_crusts(mineral) - @in_crusts(mineral)
    }
}

// Whether just this heap has gone, for its price and any reward, and counted only if it was
// promised. Any other promise stands, so long as an open order will take its heap.
pub spec fn Snapshot.has_loaded(self, id: HeapId, today: Int, before: Snapshot) -> Bool {
  (pile, now, was) = (before.stock.heaps[id], @yard, before.yard)
  @stock.heaps[id] == Minerals {}
    and now.coins == was.coins + heap.price(pile) + now.orders.rewards() - was.orders.rewards()
    and (if was.is_promised(id) {
      now.orders.have_counted(pile, today, was.orders)
    } else {
      identical(now.orders, was.orders)
    })
    and every other: HeapId {
      (other == id or @stock.heaps[other] == before.stock.heaps[other])
        and now.is_promised(other)
          == (other != id
            and was.is_promised(other)
            and now.orders.suited_by(@stock.heaps[other]) is not none)
    }
}
