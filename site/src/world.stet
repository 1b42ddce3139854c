// The salt works and all that lives round it. It knows nothing of the page or the GPU.
import json { Json }
import shading { saturate }
import ./boat { Boat }
import ./crew { Crew, KeptCrew }
import ./flock { Flock }
import ./rakers { Raker }
import ./rules/chores { Chore, chores }
import ./rules/land { PlotId }
import ./rules/minerals { Minerals }
import ./rules/plan
import ./rules/stock { HeapId }
import ./rules/weather
import ./rules/works { Works }
import ./yard { Grip, KeptYard, PromiseRefusal, Snapshot, TipOutcome, Yard }
import ./rules/walls { Walls }

const tick_seconds = 1.0 / F64(weather.ticks_a_second)
const ticks_between_reviews = 10

pub table Pace | label: Str     | times: Int {
  paused       | "Pause"        | 0
  steady       | "Play"         | 1
  quick        | "Fast forward" | 4
}

pub Pace is Json

// `due` is what wanted doing at the last review. `swings` says how far open the gate on each edge
// looks, from 0 to 1. `unspent` is the time that has passed since the last tick.
pub type World {
  pub readonly works: Works,
  pub readonly yard: Yard,
  pub flock: Flock,
  pub readonly crew: Crew = Crew(),
  pub readonly boat: Boat = Boat(),
  pub readonly due: List<Chore> = [],
  pub readonly swings: List<F32> = List.filled(land.edge_id_count, F32(0)),
  pub readonly seconds: F64 = 0.0,
  unspent: F64 = 0.0,
}
  claim @crew.has_finished_heaps(@yard)
  // However long a stroke lasts, the crew, the boat and the weather leave its heap alone.
  claim every method except [rake, finish_stroke, walls] {
    @yard.with_stock(@works.stock).has_spared(:player, old @yard.with_stock(@works.stock))
  }
  // Each promised heap reaches the share of an open order.
  claim @yard.with_stock(@works.stock).can_keep_promises()
  // Only the player's click and the boat's call change a promise, a promised heap or an order.
  claim every method except [toggle_promise, advance, work, walls] {
    @yard.with_stock(@works.stock).has_left_promises(old @yard.with_stock(@works.stock))
  }
  // The crew and the weather never build or take away a wall or a gate.
  claim every method except [walls] { @works.walls.stand_as_in(old @works.walls) }

pub spec fn World.snapshot(self) -> Snapshot { @yard.with_stock(@works.stock) }

pub fn World.new(seed: Int) -> World {
  works = plan.starting_works(seed)
  World { works, yard: Yard(works.stock), flock: Flock(seed) }
}

// What a reload keeps. The `where` refuses a world that no play could have left.
pub data KeptWorld is Json {
  works: Works,
  yard: KeptYard,
  crew: KeptCrew,
  boat: Boat,
  unspent: F64,
}
  where works.is_sound()
    and boat.is_on_course()
    and 0.0 <= unspent <= tick_seconds
    and yard.is_sound(works.stock, works.day())

// Whether the two have the same grams, walls, clock, weather, coins, order of heaps, orders,
// promises and boat.
pub spec fn World.agrees_with(self, kept: KeptWorld) -> Bool {
  identical(@works, kept.works)
    and @yard.agrees_with(kept.yard, kept.works.day())
    and @crew.is_working == kept.crew.is_working
    and identical(@boat, kept.boat)
    and identical(@unspent, kept.unspent)
}

pub fn World.kept(self) -> KeptWorld {
  claim @agrees_with(result)

  KeptWorld {
    works: @works,
    yard: @yard.kept(),
    crew: @crew.kept(),
    boat: @boat,
    unspent: @unspent,
  }
}

pub fn World.restored(kept: KeptWorld) -> World {
  claim result.agrees_with(kept)
  claim every raker: Raker { result.snapshot().heap_of(raker) is none }

  var world = World {
    works: kept.works,
    yard: Yard.restored(kept.yard, kept.works.stock, kept.works.day()),
    flock: Flock(kept.works.ticks),
    crew: Crew.restored(kept.crew, kept.works.walls),
    boat: kept.boat,
    unspent: kept.unspent,
  }

  world.swing_gates(1)  // That's long enough for an open gate to look it.
  world.review()
  world
}

// The works live through `pace` seconds for each real one. What's only for show keeps to real time,
// so the waves still roll while the game is paused.
pub fn World.advance(edit self, seconds: F64, pace: Int = 1) {
  var left = seconds * F64(pace)
  while left > 0.0 {
    @work(min(left, tick_seconds))
    left -= tick_seconds
  }

  @seconds += seconds
  @swing_gates(F32(seconds))
  @yard.animate(@works.stock, F32(seconds))
}

// Moves on by no more than a tick.
fn World.work(edit self, seconds: F64) {
  claim @has_honored_promises(old self)

  @crew.advance(F32(seconds), edit @works, edit @yard)
  prove @snapshot().has_left_promises(old @snapshot())
  @boat.advance(F32(seconds), @works.day(), edit @yard, edit @works.stock)
  prove @has_honored_promises(old self)
  @flock.advance(F32(seconds), @works.stock)
  @unspent += seconds
  if @unspent < tick_seconds { return }
  @unspent -= tick_seconds
  @works.tick()
  if @works.ticks % ticks_between_reviews == 0 { @review() }
}

// Either the orders and the promised heaps are as they were, or one of those heaps is now on the
// boat, and has been counted toward its order.
spec fn World.has_honored_promises(self, before: World) -> Bool {
  @snapshot().has_left_promises(before.snapshot())
    or @boat.cargo.last() is some(load)
      and before.yard.is_promised(load.from)
      and not @yard.is_promised(load.from)
      and load.heap == before.works.stock.heaps[load.from]
      and @yard.orders.have_counted(load.heap, before.works.day(), before.yard.orders)
      and every id in before.yard.promised {
        id == load.from or @works.stock.heaps[id] == before.works.stock.heaps[id]
      }
}

// The nearest hour to when the boat next moors, counted from the first midnight.
pub fn World.hour_of_next_call(self) -> Int {
  ticks_to_go = (@boat.seconds_until_it_moors() * weather.ticks_a_second).to_int_clamped()
  (@works.ticks + ticks_to_go + weather.ticks_an_hour / 2) / weather.ticks_an_hour
}

// The walls are the one part of the works that other modules may change for themselves.
pub fn World.walls(self) -> edit Walls { @works.walls }

// The player rakes a plot.
pub fn World.rake(edit self, plot: PlotId) {
  claim @snapshot().is_raking_by(:player, old @snapshot())

  @yard.rake(:player, plot, edit @works.stock)
}

pub fn World.finish_stroke(edit self) -> Minerals? {
  claim result == (old @snapshot()).heap_of(:player) and @snapshot().heap_of(:player) is none
  claim @snapshot().has_spared_all_but(:player, old @snapshot())
  claim identical(@works, old @works)

  @yard.finish_heap(:player, @works.stock)
}

pub fn World.toggle_promise(edit self, id: HeapId) -> PromiseRefusal? {
  claim identical(@works, old @works) and identical(@crew, old @crew)

  @yard.toggle_promise(id, @works.stock)
}

// The player tips one heap onto another.
pub fn World.tip(edit self, held: Grip, onto: HeapId) -> TipOutcome {
  proved require held.place != onto
  claim @has_tipped(held, onto, result, old self)

  @yard.tip(held, onto, edit @works.stock)
}

// Whether the tip came out as foreseen, and changed the two heaps or nothing. The yard has the
// coins, the orders, the promises and the heaps' ages.
pub spec fn World.has_tipped(
  self,
  held: Grip,
  onto: HeapId,
  tip: TipOutcome,
  before: World,
) -> Bool {
  tip == before.yard.foresee_tip(held, onto, before.works.stock)
    and identical(@yard, before.yard)
    and identical(@crew, before.crew)
    and identical(@boat, before.boat)
    and identical(@works.walls, before.works.walls)
    and if tip is :makes(pile) {
      @works.stock.has_tipped(held.place, onto, before.works.stock)
        and @works.stock.heaps[onto] == pile
    } else {
      identical(@works, before.works)
    }
}

pub fn World.set_crew_working(edit self, is_working: Bool) {
  @crew.set_working(is_working, @works, edit @yard)
}

pub fn World.review(edit self) {
  @due = chores(@works)
  @crew.share_out(@due, @works.walls)
}

fn World.swing_gates(edit self, seconds: F32) {
  for edge in land.edges {
    turn = if @works.walls.at(edge) is :open_gate(_) { seconds } else { -seconds }
    @swings[edge.id()] = saturate(@swings[edge.id()] + turn * 3)
  }
}
