// The yard where raked salt is heaped up and sold. The heaps themselves are in the Stock.
import shading { Vec2, exp, mix, vec2 }
import ./rules/heap
import ./rules/land { PlotId }
import ./rules/minerals { Minerals }
import ./rules/stock { HeapId, Stock, heap_count }

pub const toss_seconds: F32 = 1.5
const kept_on_show = 4

// A rake can't lift a dusting of fewer grams than this.
const least_raked = 1000

// A plot's crust as it's seen flying to its heap. The Stock has moved it already.
pub data Toss { from: PlotId, to: HeapId, crust: Minerals, age: F32 = 0 }

// A salter goes by its number in the crew.
pub type Raker = player | salter(Int)

// `shown_tonnes` follows each heap's weight, so that a heap is seen to grow and shrink. `furrows`
// says how fresh the marks of a rake are on each plot, from 1 down to 0. `growing` has the place of
// each heap that's still being raked, which is kept for its raker until the stroke or job is over.
pub type Yard {
  pub readonly coins: Int = 0,
  pub readonly tosses: List<Toss> = [],
  pub readonly shown_tonnes: List<F32>,
  pub readonly furrows: List<F32> = List.filled(land.plot_count, F32(0)),
  next_place: HeapId,
  growing: Map<Raker, HeapId> = Map(),
}

pub fn Yard.new(stock: Stock) -> Yard {
  Yard { shown_tonnes: stock.heaps.map(tonnes), next_place: stock.heaps.find(Minerals {}) else 0 }
}

fn tonnes(minerals: Minerals) -> F32 { F32(minerals.weight()) / 1_000_000 }

pub fn place_of(id: HeapId) -> Vec2 { vec2(3.6 + F32(id) * 1.66, -1.75) }

pub fn Yard.is_growing(self, id: Int) -> Bool { @growing.any((_, place) => place == id) }

// Places are used in turn, so in a full yard the oldest finished heap is sold to make room. There
// are more places than rakers, so one is always found.
fn Yard.start_heap(edit self, raker: Raker, edit stock: Stock) -> HeapId {
  var id = @next_place
  while @is_growing(id) { id = (id + 1) % heap_count }
  @sell(id, edit stock)
  @next_place = (id + 1) % heap_count
  @growing[raker] = id
  id
}

// Ends a stroke or a job, and returns its heap if it raked anything.
pub fn Yard.finish_heap(edit self, raker: Raker, stock: Stock) -> Minerals? {
  stock.heaps[try @growing.swap_remove(raker)]
}

// The oldest finished heap, unless it's one of the few that are kept on show.
pub fn Yard.next_for_sale(self, stock: Stock) -> HeapId? {
  by_age = List.filled_by(heap_count - kept_on_show, age => (@next_place + age) % heap_count)
  HeapId.of(try by_age.first_where(id => stock.heaps[id].weight() > 0 and not @is_growing(id)))
}

pub fn Yard.sell(edit self, id: HeapId, edit stock: Stock) { @coins += heap.price(stock.ship(id)) }

// Rakes a plot into a raker's heap. That's only started once there's something to put on it.
pub fn Yard.rake(edit self, raker: Raker, plot: PlotId, edit stock: Stock) {
  crust = stock.plots[plot].crust
  if crust.weight() < least_raked { return }
  id = @growing.get(raker) else @start_heap(raker, edit stock)
  stock.rake(plot, id)
  @tosses.push(Toss { from: plot, to: id, crust })
  @furrows[plot] = 1
}

pub fn Yard.animate(edit self, stock: Stock, seconds: F32) {
  for edit toss in @tosses { toss.age += seconds }
  @tosses.retain(toss => toss.age < toss_seconds)
  for edit furrow in @furrows { furrow = max(furrow - seconds / 40, 0) }
  for id, pile in stock.heaps {
    @shown_tonnes[id] = mix(tonnes(pile), @shown_tonnes[id], exp(seconds * -1.6))
  }
}
