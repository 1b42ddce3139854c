// The walls and gates that divide the land into ponds.
import json { Json }
import ./land { Edge }

// An open gate drops shut by itself, once the water has been slack for this many ticks.
const slack_ticks_to_shut = 30

pub type Barrier = nothing | wall | shut_gate | open_gate(slack_ticks: Size)
pub Barrier is Json

pub fn Barrier.is_gate(self) -> Bool { self is :shut_gate | :open_gate(_) }

pub fn Barrier.holds_water(self) -> Bool { self is :wall | :shut_gate }

// `barriers` is indexed by an edge's id.
pub type Walls { barriers: List<Barrier> } where barriers.size == land.edge_id_count
pub Walls is Json

// At first there's only the dike.
pub fn Walls.new() -> Walls {
  var walls = Walls { barriers: List.filled(land.edge_id_count, Barrier.nothing) }
  for edge in land.edges {
    if edge.is_dike() { walls.build(edge) }
  }

  walls
}

pub fn Walls.at(self, edge: Edge) -> Barrier {
  if edge.is_on_land() { @barriers[edge.id()] } else { :nothing }
}

fn Walls.set(edit self, edge: Edge, barrier: Barrier) {
  if edge.is_on_land() { @barriers[edge.id()] = barrier }
}

// A gate that's in the way is kept.
pub fn Walls.build(edit self, edge: Edge) {
  if @at(edge) == :nothing { @set(edge, :wall) }
}

// A gate needs a wall to stand in.
pub fn Walls.fit_gate(edit self, edge: Edge) {
  if @at(edge) == :wall { @set(edge, :shut_gate) }
}

// The dike can lose a gate, but can't be dug through.
pub fn Walls.dig(edit self, edge: Edge) {
  @set(edge, if edge.is_dike() { :wall } else { :nothing })
}

pub fn Walls.open(edit self, edge: Edge) {
  if @at(edge) == :shut_gate { @set(edge, :open_gate(0)) }
}

pub fn Walls.toggle(edit self, edge: Edge) {
  if @at(edge) is :open_gate(_) { @set(edge, :shut_gate) } else { @open(edge) }
}

// Whether nothing has changed but gates that were open, which may have dropped shut.
pub spec fn Walls.have_only_dropped(self, before: Walls) -> Bool {
  every edge: Edge {
    if before.at(edge) is :open_gate(_) {
      @at(edge).is_gate()
    } else {
      @at(edge) == before.at(edge)
    }
  }
}

// Whether every wall and gate stands where it did, with none added. A gate may have opened or shut.
pub spec fn Walls.stand_as_in(self, before: Walls) -> Bool {
  every edge: Edge {
    if before.at(edge).is_gate() { @at(edge).is_gate() } else { @at(edge) == before.at(edge) }
  }
}

// Tells an open gate whether its water was slack during this tick.
pub fn Walls.note_slack(edit self, edge: Edge, is_slack: Bool) {
  claim @have_only_dropped(old self)

  :open_gate(ticks) = @at(edge) else return
  slack_ticks = if is_slack { ticks + 1 } else { 0 }
  @set(edge, if slack_ticks < slack_ticks_to_shut { :open_gate(slack_ticks) } else { :shut_gate })
}
