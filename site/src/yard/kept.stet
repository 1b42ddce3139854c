part of yard

// What a reload keeps. Nobody is raking after one, so every heap comes back finished.
pub data KeptYard is Json {
  coins: Int,
  by_age: List<HeapId>,
  orders: Orders? = none,
  promised: List<HeapId> = [],
}
  where coins >= 0
    and by_age.size == heap_count
    and (every id in 0..heap_count { by_age.has(id) })
    and promised.size <= most_promised
    and are_distinct(promised)

// A save from before there were orders has none, and its first three open on the day it's at.
fn KeptYard.orders_on(self, today: Int) -> Orders { @orders else Orders(today) }

pub fn KeptYard.is_sound(self, stock: Stock, today: Int) -> Bool {
  (@orders is none or @orders_on(today).are_sound(today, stock.shipped))
    and @promised.all(id => @orders_on(today).suited_by(stock.heaps[id]) is not none)
}

pub fn Yard.kept(self) -> KeptYard {
  KeptYard { coins: @coins, by_age: @by_age, orders: @orders, promised: @promised }
}

pub fn Yard.restored(kept: KeptYard, stock: Stock, today: Int) -> Yard {
  Yard {
    coins: kept.coins,
    orders: kept.orders_on(today),
    promised: kept.promised,
    scenery: Scenery(stock),
    by_age: kept.by_age,
  }
}

pub spec fn Yard.agrees_with(self, kept: KeptYard, today: Int) -> Bool {
  @coins == kept.coins
    and @by_age == kept.by_age
    and identical(@orders, kept.orders_on(today))
    and @promised == kept.promised
}
