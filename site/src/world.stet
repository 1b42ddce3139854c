// The salt works and all that lives round it. It knows nothing of the page or the GPU.
import shading { saturate }
import ./boat { Boat }
import ./crew { Crew }
import ./flock { Flock }
import ./rules/chores { Chore, chores }
import ./rules/land { PlotId }
import ./rules/minerals { Minerals }
import ./rules/plan
import ./rules/weather
import ./rules/works { Works }
import ./yard { Snapshot, Yard }
import ./rules/walls { Walls }

const tick_seconds = 1.0 / F64(weather.ticks_a_second)
const ticks_between_reviews = 10

// `due` is what wanted doing at the last review. `swings` says how far open the gate on each edge
// looks, from 0 to 1. `unspent` is the time that has passed since the last tick.
pub type World {
  pub readonly works: Works,
  pub readonly yard: Yard,
  pub flock: Flock,
  pub readonly crew: Crew = Crew(),
  pub readonly boat: Boat = Boat(),
  pub readonly due: List<Chore> = [],
  pub readonly swings: List<F32> = List.filled(land.edge_id_count, F32(0)),
  pub readonly seconds: F64 = 0.0,
  unspent: F64 = 0.0,
}
  claim @crew.has_finished_heaps(@yard)
  // However long a stroke lasts, the crew, the boat and the weather leave its heap alone.
  claim every method except [rake, finish_stroke, walls] {
    @yard.with_stock(@works.stock).has_spared(:player, old @yard.with_stock(@works.stock))
  }
  // The crew and the weather never build or take away a wall or a gate.
  claim every method except [walls] { @works.walls.stand_as_in(old @works.walls) }

pub spec fn World.snapshot(self) -> Snapshot { @yard.with_stock(@works.stock) }

pub fn World.new(seed: Int) -> World {
  works = plan.starting_works(seed)
  World { works, yard: Yard(works.stock), flock: Flock(seed) }
}

// The works live through `pace` seconds for each real one. What's only for show keeps to real time,
// so the waves still roll while the game is paused.
pub fn World.advance(edit self, seconds: F64, pace: Int = 1) {
  var left = seconds * F64(pace)
  while left > 0.0 {
    @work(min(left, tick_seconds))
    left -= tick_seconds
  }

  @seconds += seconds
  @swing_gates(F32(seconds))
  @yard.animate(@works.stock, F32(seconds))
}

// Moves on by no more than a tick.
fn World.work(edit self, seconds: F64) {
  @crew.advance(F32(seconds), edit @works, edit @yard)
  @boat.advance(F32(seconds), edit @yard, edit @works.stock)
  @flock.advance(F32(seconds), @works.stock)
  @unspent += seconds
  if @unspent < tick_seconds { return }
  @unspent -= tick_seconds
  @works.tick()
  if @works.ticks % ticks_between_reviews == 0 { @review() }
}

// The walls are the one part of the works that other modules may change for themselves.
pub fn World.walls(self) -> edit Walls { @works.walls }

// The player rakes a plot.
pub fn World.rake(edit self, plot: PlotId) {
  claim @snapshot().is_raking_by(:player, old @snapshot())

  @yard.rake(:player, plot, edit @works.stock)
}

pub fn World.finish_stroke(edit self) -> Minerals? {
  claim result == (old @snapshot()).heap_of(:player) and @snapshot().heap_of(:player) is none
  claim @snapshot().has_spared_all_but(:player, old @snapshot())
  claim identical(@works, old @works)

  @yard.finish_heap(:player, @works.stock)
}

pub fn World.set_crew_working(edit self, is_working: Bool) {
  @crew.set_working(is_working, @works, edit @yard)
}

pub fn World.review(edit self) {
  @due = chores(@works)
  @crew.share_out(@due, @works.walls)
}

fn World.swing_gates(edit self, seconds: F32) {
  for edge in land.edges {
    turn = if @works.walls.at(edge) is :open_gate(_) { seconds } else { -seconds }
    @swings[edge.id()] = saturate(@swings[edge.id()] + turn * 3)
  }
}
