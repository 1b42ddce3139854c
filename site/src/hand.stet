// What the player's pointer does to the world, with each tool. Its places are on the land.
import shading { Vec2 }
import ./places
import ./rules/land { Edge, PlotId }
import ./rules/minerals { Minerals }
import ./rules/ponds { Survey }
import ./rules/stock { HeapId }
import ./world { World }

pub table Tool | label: Str | tip: Str {
  tend         | "Tend"     | "Click a gate to open it"
  rake         | "Rake"     | "Drag over a pond to rake its crust into a heap"
}

// A gate is small, so a press this many plots from it still counts.
const gate_reach: F32 = 0.9

// From a press to its release. A rake stays within `pond`, so that a slip over the wall doesn't
// spoil the heap.
data Stroke { start: Vec2, pond: List<PlotId> = [], heap: HeapId? = none }

pub type Hand {
  pub readonly tool: Tool = :tend,
  pub readonly at: Vec2? = none,
  stroke: Stroke? = none,
}

// What a stroke has done that the page may want to tell of.
pub type Deed = worked_gate | raked(Minerals)

pub fn Hand.new() -> Hand { Hand {} }

pub fn Hand.pick_up(edit self, tool: Tool) { (@tool, @stroke) = (tool, none) }

pub fn Hand.cancel(edit self) { @stroke = none }

pub fn Hand.press(edit self, at: Vec2, edit world: World) {
  (@at, @stroke) = (at, Stroke { start: at })
  @move_to(at, edit world)
}

pub fn Hand.move_to(edit self, to: Vec2, edit world: World) {
  from = @at else to
  @at = to
  if @tool == :rake and edit @stroke is some(stroke) { stroke.rake(from, to, edit world) }
}

// A quick pointer jumps, so this rakes all along the way.
fn Stroke.rake(edit self, from: Vec2, to: Vec2, edit world: World) {
  steps = ((to - from).length() * 5).to_int_clamped(1, 500)
  for step in 0..=steps {
    plot = places.plot_under(from.mix(to, F32(step) / F32(steps))) else continue
    if @pond.is_empty() { @pond = Survey(world.works).pond_with(plot).plots }
    if @pond.has(plot) { world.yard.rake(plot, edit @heap, edit world.works.stock) }
  }
}

pub fn Hand.release(edit self, edit world: World) -> Deed? {
  stroke = try @stroke.take()
  match @tool {
    :tend => {
      world.works.walls.toggle(try @gate(world))
      :worked_gate
    }
    :rake => :raked(world.works.stock.heaps[try stroke.heap])
  }
}

// The gate that a click would open or shut.
pub fn Hand.gate(self, world: World) -> Edge? {
  places.nearest_edge(try @at, gate_reach, edge => world.works.walls.at(edge).is_gate())
}
