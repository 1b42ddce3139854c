// What the player's pointer does to the world, with each tool. Its places are on the land.
import shading { Vec2 }
import ./draw/view { View }
import ./places
import ./rules/land { Edge, PlotId }
import ./rules/minerals { Mineral, Minerals }
import ./rules/ponds { Survey }
import ./rules/stock { HeapId }
import ./rules/walls { Barrier, Walls }
import ./sight
import ./world { World }
import ./yard { Grip, PromiseRefusal, TipOutcome }

pub table Tool | label: Str | tooltip: Str {
  tend         | "Tend"     | "Click a gate to open it, or a heap to promise it. Drag one heap onto another to tip it"
  rake         | "Rake"     | "Drag over a pond to rake its crust into a heap"
  wall         | "Wall"     | "Drag to draw a wall"
  gate         | "Gate"     | "Click a wall to fit a gate in it"
  dig          | "Dig"      | "Click or drag to take away walls and gates"
}

// A gate is small, so a press this many plots from it still counts.
const reach: F32 = 0.9

// A pointer that moves more plots than this while it's down is dragging.
const longest_click: F32 = 0.5

// From a press to its release. A rake stays within `pond`, so that a slip over the wall doesn't
// spoil the heap. `held` is the heap that Tend came down on, and the stroke `is_carrying` that once
// it has left it.
data Stroke { start: Vec2, pond: List<PlotId> = [], held: Grip? = none, is_carrying: Bool = false }

// Which heap the hand is on depends on the `view`, since heaps stand up and labels keep their size.
pub type Hand {
  pub readonly view: View,
  pub readonly tool: Tool = :tend,
  pub readonly at: Vec2? = none,
  stroke: Stroke? = none,
}

// What a stroke has done that the page may want to tell of.
pub type Deed =
  | worked_gate
  | raked(Minerals)
  | toggled_promise
  | promise_refused(PromiseRefusal)
  | tried_tip(TipOutcome)

pub fn Hand.new(view: View) -> Hand { Hand { view } }

pub fn Hand.pick_up(edit self, tool: Tool, edit world: World) -> Deed? {
  claim tells_of_heap(result, world, old world)

  @tool = tool
  @drop_stroke(edit world)
}

// Takes the hand off the works, which breaks off any stroke.
pub fn Hand.withdraw(edit self, edit world: World) -> Deed? {
  claim tells_of_heap(result, world, old world)

  // Breaking off never tips, promises, builds, digs or works a gate, and leaves no stroke that
  // could.
  claim identical(world.works, old world.works) and world.yard.promised == old world.yard.promised
  claim not @is_in_stroke()

  @at = none
  @drop_stroke(edit world)
}

// What the stroke has raked so far stays in the yard, as a finished heap.
fn Hand.drop_stroke(edit self, edit world: World) -> Deed? {
  @stroke = none
  :raked(try world.finish_stroke())
}

// Whether the player's heap is finished, and the deed is that heap, or none if there wasn't one.
spec fn tells_of_heap(deed: Deed?, now: World, before: World) -> Bool {
  now.snapshot().heap_of(:player) is none
    and if before.snapshot().heap_of(:player) is some(pile) {
      deed == :raked(pile)
    } else {
      deed is none
    }
}

pub fn Hand.press(edit self, at: Vec2, edit world: World) {
  // A stroke starts a heap of its own, with nothing from the last one.
  claim every mineral: Mineral {
    world.snapshot().raked_by(:player, mineral)
      == (old world.snapshot()).in_crusts(mineral) - world.snapshot().in_crusts(mineral)
  }

  _ = @drop_stroke(edit world)
  (@at, @stroke) = (at, Stroke { start: at, held: @grip_at(at, world) })
  world.flock.startle(at, world.works.stock)
  @move_to(at, edit world)
}

// The heap that a press here would take hold of.
pub fn Hand.grip_at(self, at: Vec2, world: World) -> Grip? {
  if @tool == :tend { world.yard.grip(try sight.heap_at(at, world, @view)) } else { none }
}

pub fn Hand.heap_under(self, world: World) -> HeapId? { sight.heap_at(try @at, world, @view) }

pub fn Hand.move_to(edit self, to: Vec2, edit world: World) {
  claim world.snapshot().is_raking_by(:player, old world.snapshot())
  claim (old self).is_in_stroke() or (not @is_in_stroke() and identical(world, old world))

  from = @at else to
  @at = to
  if edit @stroke is some(stroke) {
    if @tool == :rake { stroke.rake(from, to, edit world) }
    if stroke.held is some(held) and sight.heap_at(to, world, @view) != held.place {
      stroke.is_carrying = true
    }
  }
}

// The picture has moved, and the hand goes to what's now under its `pointer`, if it has one. A rake
// takes nothing on the way, since it wasn't drawn over that.
pub fn Hand.look_through(edit self, view: View, pointer: Vec2?, edit world: World) {
  claim world.snapshot().is_raking_by(:player, old world.snapshot())
  claim (old self).is_in_stroke() or (not @is_in_stroke() and identical(world, old world))

  @view = view
  to = view.land_under(pointer else return)
  @at = to
  @move_to(to, edit world)
}

pub fn Hand.is_in_stroke(self) -> Bool { @stroke is not none }

pub fn Hand.is_holding_heap(self) -> Bool { @stroke?.held is not none }

// The heap that has been dragged from its place. It's still in the yard until it's tipped.
pub fn Hand.carried(self) -> Grip? {
  stroke = try @stroke
  if @tool == :tend and stroke.is_carrying { stroke.held } else { none }
}

// The heap that's carried, and the other heap that it's over.
fn Hand.tip_aimed_at(self, world: World) -> (Grip, HeapId)? {
  (held, onto) = (try @carried(), try @heap_under(world))
  if onto == held.place { none } else { (held, onto) }
}

// What would come of letting go here, if a heap is held over another.
pub fn Hand.foresee_tip(self, world: World) -> TipOutcome? {
  (held, onto) = try @tip_aimed_at(world)
  world.yard.foresee_tip(held, onto, world.works.stock)
}

// A quick pointer jumps, so this rakes all along the way.
fn Stroke.rake(edit self, from: Vec2, to: Vec2, edit world: World) {
  claim world.snapshot().is_raking_by(:player, old world.snapshot())

  steps = ((to - from).length() * 5).to_int_clamped(1, 500)
  for step in 0..steps + 1 {
    invariant world.snapshot().is_raking_by(:player, old world.snapshot())

    plot = places.plot_under(from.mix(to, F32(step) / F32(steps))) else continue
    if @pond.is_empty() { @pond = Survey(world.works).pond_with(plot).plots }
    if @pond.has(plot) { world.rake(plot) }
  }
}

pub fn Hand.release(edit self, edit world: World) -> Deed? {
  // The player is told of the stroke's own heap, and the yard is then free to sell it.
  spec own_heap = (old world.snapshot()).heap_of(:player)
  claim if result is some(:raked(pile)) { own_heap == pile }
  claim if @tool == :rake and old @stroke is not none and own_heap is some(pile) {
    result == :raked(pile) and world.snapshot().heap_of(:player) is none
  }

  // A heap that's carried is tipped onto the one that it's over, or else nothing changes at all.
  claim if (old self).tip_aimed_at(old world) is some((held, onto)) {
    result is some(:tried_tip(tip)) and world.has_tipped(held, onto, tip, old world)
  } else {
    world.works.stock == old world.works.stock
      and ((old self).carried() is none or (result is none and identical(world, old world)))
  }

  // What the player was shown is what happens.
  claim (old self).foresee_tip(old world)
    == if result is some(:tried_tip(tip)) { some(tip) } else { none }

  // Letting go of a stroke that was broken off does nothing.
  claim (old self).is_in_stroke() or (result is none and identical(world, old world))

  if @carried() is not none { return @let_go_of_heap(edit world) }
  edges = @targets(world)
  stroke = try @stroke.take()
  @tool.work_on(edges, edit world.walls())
  if @tool == :tend and not edges.is_empty() { return :worked_gate }
  if @heap_clicked(stroke, world) is some(id) {
    refusal = world.toggle_promise(id)
    return if refusal is some(why) { :promise_refused(why) } else { :toggled_promise }
  }

  :raked(try world.finish_stroke())
}

fn Hand.let_go_of_heap(edit self, edit world: World) -> Deed? {
  aim = @tip_aimed_at(world)
  @stroke = none
  (held, onto) = try aim
  :tried_tip(world.tip(held, onto))
}

// A drag that only ends on a heap isn't a click on it.
fn Hand.heap_clicked(self, stroke: Stroke, world: World) -> HeapId? {
  pressed = (try stroke.held).place
  if @tool == :tend and @heap_under(world) == pressed { pressed } else { none }
}

fn Tool.work_on(self, edges: [Edge], edit walls: Walls) {
  for edge in edges {
    match self {
      :tend => walls.toggle(edge)
      :wall => walls.build(edge)
      :gate => walls.fit_gate(edge)
      :dig => walls.dig(edge)
      :rake => {}
    }
  }
}

// The edges that the tool would change, if the pointer were let go where it is.
pub fn Hand.targets(self, world: World) -> List<Edge> {
  edges = @edges_aimed_at(world)
  var trial = copy world.works.walls
  @tool.work_on(edges, edit trial)
  edges.filter(edge => trial.at(edge) != world.works.walls.at(edge))
}

fn Hand.edges_aimed_at(self, world: World) -> List<Edge> {
  at = @at else return []

  // A heap or its label may be within reach of a gate, and then Tend is on the heap.
  if @is_holding_heap() or (@stroke is none and @grip_at(at, world) is not none) { return [] }
  start = @stroke?.start else at
  if @tool is :wall | :dig and (at - start).length() > longest_click {
    return land.edges_between(places.nearest_corner(start), places.nearest_corner(at))
  }

  nearest = @edge_near(at, world) else return []
  if @tool == :tend and @edge_near(start, world) != nearest { [] } else { [nearest] }
}

fn Hand.edge_near(self, at: Vec2, world: World) -> Edge? {
  places.nearest_edge(at, reach, edge => can_click(@tool, world.works.walls.at(edge)))
}

fn can_click(tool: Tool, barrier: Barrier) -> Bool {
  match tool {
    :tend => barrier.is_gate()
    :gate => barrier == :wall
    :dig => barrier != :nothing
    :rake | :wall => false
  }
}
