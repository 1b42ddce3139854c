// The orders that there are to fill. Each mineral has three, which are open one at a time. Days
// are counted from 0.
import json { Json }
import ./heap { Purity }
import ./minerals { Grams, Mineral, Minerals }

pub table Terms | mineral: Mineral | rank: Int | tonnes: Int | share: Purity | days: Int
    | reward: Int {
  first_salt    | :salt   | 1 | 3  | 9600 | 2  | 200
  second_salt   | :salt   | 2 | 12 | 9700 | 6  | 1000
  third_salt    | :salt   | 3 | 10 | 9750 | 10 | 3000
  first_chalk   | :chalk  | 1 | 2  | 9000 | 2  | 200
  second_chalk  | :chalk  | 2 | 5  | 9500 | 6  | 800
  third_chalk   | :chalk  | 3 | 8  | 9900 | 12 | 2000
  first_bitter  | :bitter | 1 | 2  | 3000 | 4  | 400
  second_bitter | :bitter | 2 | 5  | 3500 | 8  | 1200
  third_bitter  | :bitter | 3 | 8  | 4100 | 12 | 3000
}

pub Terms is Json

pub fn Terms.grams(self) -> Grams { @tonnes * 1_000_000 }

pub fn Terms.next(self) -> Terms? {
  Terms.all.first_where(it => it.mineral == @mineral and it.rank == @rank + 1)
}

pub fn Terms.are_met_by(self, pile: Minerals) -> Bool {
  // Rounding lets no heap in, and keeps none out.
  spec weight = pile.chalk + pile.salt + pile.bitter
  claim result == (weight > 0 and pile.grams(@mineral) * 10_000 >= @share * weight)

  heap.share(pile, @mineral) >= @share
}

// An order is due by the end of the day `due`.
pub data Order is Json { terms: Terms, due: Int, delivered: Grams = 0 }

fn Order.new(terms: Terms, today: Int) -> Order { Order { terms, due: today + terms.days } }

pub fn Order.is_late(self, day: Int) -> Bool { day > @due }

pub fn Order.reward_on(self, day: Int) -> Int {
  if @is_late(day) { @terms.reward / 2 } else { @terms.reward }
}

pub data Filled is Json { order: Order, day: Int }

pub fn Filled.is_on_time(self) -> Bool { not @order.is_late(@day) }

pub fn Filled.reward(self) -> Int { @order.reward_on(@day) }

// `open` has a place for each mineral, and `filled` is in the order that they were filled.
pub type Orders { open: [Order?; 3], pub readonly filled: List<Filled> = [] }
  // An order is open until its weight is reached, and no longer.
  claim every mineral in Mineral.all {
    if @open[Int(mineral)] is some(order) {
      order.terms.mineral == mineral and order.delivered < order.terms.grams()
    }
  }
  claim every it in @filled { it.order.delivered >= it.order.terms.grams() }
  // No order is skipped, and none is filled twice.
  claim every terms in Terms.all {
    @filled.count(it => it.order.terms == terms)
      == if @open[Int(terms.mineral)] is some(now) and now.terms.rank <= terms.rank { 0 } else { 1 }
  }

// A reader tests the claims above, and refuses Orders that break one.
pub Orders is Json

// Whether no order is dated in the future, and they've had no more than was shipped.
pub fn Orders.are_sound(self, today: Int, shipped: Minerals) -> Bool {
  all = @open.filter_map(it => it) + @filled.map(it => it.order)
  all.all(order => order.terms.days <= order.due <= today + order.terms.days)
    and @filled.all(it => 0 <= it.day <= today)
    and all.sum(order => i128(order.delivered)) <= shipped.weight()
}

pub fn Orders.new(today: Int) -> Orders {
  claim result.filled.is_empty()
  claim every terms: Terms {
    terms.rank != 1 or result.open_for(terms.mineral) == Order { terms, due: today + terms.days }
  }

  Orders {
    open: [Order(:first_chalk, today), Order(:first_salt, today), Order(:first_bitter, today)],
  }
}

pub fn Orders.open_for(self, mineral: Mineral) -> Order? { @open[Int(mineral)] }

pub fn Orders.are_all_filled(self) -> Bool {
  claim result == every terms: Terms { @filled.any(it => it.order.terms == terms) }

  Mineral.all.all(mineral => @open_for(mineral) is none)
}

// The open order whose share a heap reaches. The shares are so high that there can't be two.
pub fn Orders.suited_by(self, pile: Minerals) -> Order? {
  claim if result is some(order) { @open_for(order.terms.mineral) == order }
  claim every mineral: Mineral {
    if @open_for(mineral) is some(order) { (result == order) == order.terms.are_met_by(pile) }
  }

  for mineral in Mineral.all {
    if @open_for(mineral) is some(order) and order.terms.are_met_by(pile) { return order }
  }

  none
}

// All the coins that the orders have brought in.
pub spec fn Orders.rewards(self) -> Int { @filled.sum(it => it.reward()) }

// Whether a heap's whole weight has gone to the order that it suits, and nothing else has changed.
pub spec fn Orders.have_counted(self, pile: Minerals, today: Int, before: Orders) -> Bool {
  order = before.suited_by(pile) else return false
  (terms, total) = (order.terms, order.delivered + pile.chalk + pile.salt + pile.bitter)
  now = @open_for(terms.mineral)
  (every other: Mineral {
    other == terms.mineral or @open_for(other) == before.open_for(other)
  })
    and if total < terms.tonnes * 1_000_000 {
      @filled == before.filled
        and now is some(same)
        and (same.terms, same.due, same.delivered) == (terms, order.due, total)
    } else {
      @filled.size == before.filled.size + 1
        and @filled[..before.filled.size] == before.filled
        and @filled.last() is some(last)
        and (last.order.terms, last.order.due, last.order.delivered, last.day)
          == (terms, order.due, total, today)
        and if now is some(next) {
          (next.terms.rank, next.due, next.delivered)
            == (terms.rank + 1, today + next.terms.days, 0)
        } else {
          terms.rank == 3
        }
    }
}

// Counts a heap toward the order that it suits, and returns the reward if that fills it.
pub fn Orders.deliver(edit self, pile: Minerals, today: Int) -> Int {
  proved require @suited_by(pile) is not none
  claim @have_counted(pile, today, old self)
  claim result == @rewards() - (old self).rewards()
  claim if @filled.size > old @filled.size and (old self).suited_by(pile) is some(order) {
    result * (if today <= order.due { 1 } else { 2 }) == order.terms.reward
  }

  var order = @suited_by(pile) else panic("Only a heap that suits an order is delivered.")
  place = Int(order.terms.mineral)
  order.delivered += pile.weight()
  if order.delivered < order.terms.grams() {
    @open[place] = order
    return 0
  }

  @filled.push(Filled { order, day: today })
  @open[place] = order.terms.next().map(next => Order(next, today))
  order.reward_on(today)
}
