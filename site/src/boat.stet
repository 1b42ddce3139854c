// The boat that calls every other day, and buys the promised heaps and the older ones.
import json { Json }
import shading { Vec2, saturate, vec2 }
import ./rakers { Raker }
import ./rules/minerals { Minerals }
import ./rules/stock { HeapId, Stock }
import ./yard { Yard }

// These are seconds into a voyage.
const moors: F32 = 14
const casts_off: F32 = 30
const voyage_seconds: F32 = 96

// It takes this long to sail between the jetty and a place that's well out of sight.
const sailing_seconds: F32 = 36
pub const loading_seconds: F32 = 2
const most_heaps = 4
const mooring = vec2(-2.5, -0.6)

// `loaded` is when the heap left its place in the yard.
pub data Cargo is Json { heap: Minerals, from: HeapId, loaded: F32 }

pub type Boat { pub readonly clock: F32 = 0, pub readonly cargo: List<Cargo> = [] }
pub Boat is Json

pub fn Boat.new() -> Boat { Boat {} }

pub fn Boat.is_on_course(self) -> Bool {
  last_seen = casts_off + sailing_seconds
  last_seen - voyage_seconds <= @clock <= last_seen and @cargo.size <= most_heaps
}

pub fn Boat.is_leaving(self) -> Bool { @clock > casts_off }

// Whether it's at the jetty, with the time and the room for another heap.
pub fn Boat.is_taking_heaps(self) -> Bool {
  @clock >= moors and @clock + loading_seconds <= casts_off and @cargo.size < most_heaps
}

pub fn Boat.seconds_until_it_moors(self) -> F32 {
  if @clock < moors { moors - @clock } else { moors + voyage_seconds - @clock }
}

// From 0 at the jetty to 1 out of sight.
pub fn Boat.way_out(self) -> F32 {
  saturate(max(moors - @clock, @clock - casts_off) / sailing_seconds)
}

pub fn Boat.at(self) -> Vec2 { mooring + vec2(-5, 34) * @way_out().powi(2) }

pub fn Boat.advance(edit self, seconds: F32, today: Int, edit yard: Yard, edit stock: Stock) {
  spec before = old yard.with_stock(stock)
  proved require yard.with_stock(stock).can_keep_promises()
  claim every raker: Raker { yard.with_stock(stock).has_spared(raker, before) }

  // Nothing changes in the yard, unless a heap goes from there to the deck.
  claim identical(yard.with_stock(stock), before)
    or @cargo.last() is some(load)
      and load.from == before.yard.next_for_sale(before.stock)
      and load.heap == before.stock.heaps[load.from]
      and yard.with_stock(stock).has_loaded(load.from, today, before)

  @clock += seconds
  if @clock > casts_off + sailing_seconds { (@clock, @cargo) = (@clock - voyage_seconds, []) }

  is_ready = @clock >= (@cargo.last()?.loaded else moors) + loading_seconds
  if not is_ready or not @is_taking_heaps() { return }
  from = yard.next_for_sale(stock) else return
  @cargo.push(Cargo { heap: stock.heaps[from], from, loaded: @clock })
  yard.load(from, today, edit stock)
}
