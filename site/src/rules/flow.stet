// How brine runs from plot to plot. This only chooses amounts, and the Stock does the moving, so no
// mistake here can lose a gram.
import json { Json }
import ./brine { Substance }
import ./holdings { has_stayed_between, in_pond, is_inside }
import ./land { Edge, Place, PlotId, millimeter }
import ./minerals { Grams }
import ./stock { Stock }
import ./walls { Walls }

// The walls are low, so a pond that's deeper than this spills over.
const wall_height = 135 * millimeter
const most_through_a_gate = 22 * millimeter

// Stirring is costly and needn't be quick, so each edge has its turn once in this many ticks.
const ticks_between_stirs = 4

// What never changes about an edge. `sill` is the higher of the floors on its two sides.
data Crossing { edge: Edge, id: Int, near: Place, far: Place, sill: Int }
  where edge.is_on_land()
    and id == edge.id()
    and (near, far) == edge.sides()
    and sill == max(floor_of(near), floor_of(far))

const crossings = land.edges.map(edge => {
  (near, far) = edge.sides()
  Crossing { edge, id: edge.id(), near, far, sill: max(floor_of(near), floor_of(far)) }
})

fn floor_of(place: Place) -> Int {
  if place is :plot(id) { land.floor(id) } else { 0 }
}

fn depth_above(sill: Int, place: Place, stock: Stock) -> Grams {
  level = match place {
    :plot(id) => land.floor(id) + stock.plots[id].brine.water
    :sea => land.sea_level
    :ditch => land.ditch_level
  }

  max(level - sill, 0)
}

// Whether an edge has a wall or a shut gate, which the water on neither side would top, even with
// this much rain.
pub spec fn is_sealed(edge: Edge, walls: Walls, stock: Stock, rain: Int) -> Bool {
  (near, far) = edge.sides()
  top = max(floor_of(near), floor_of(far)) + wall_height
  walls.at(edge) is :wall | :shut_gate
    and surface(near, stock, rain) <= top
    and surface(far, stock, rain) <= top
}

spec fn surface(place: Place, stock: Stock, rain: Int) -> Int {
  match place {
    :plot(id) => land.floor(id) + stock.plots[id].brine.water + rain
    :sea => land.sea_level
    :ditch => land.ditch_level
  }
}

// Whether every edge between these plots and the rest of the world is sealed.
pub spec fn is_closed(pond: [PlotId], walls: Walls, stock: Stock, rain: Int) -> Bool {
  every edge: Edge {
    if edge.is_on_land() and is_inside(edge.sides().0, pond) != is_inside(edge.sides().1, pond) {
      is_sealed(edge, walls, stock, rain)
    }
  }
}

pub spec fn have_closed_ponds_kept(now: Stock, before: Stock, walls: Walls) -> Bool {
  every pond: List<PlotId> {
    every substance: Substance {
      if is_closed(pond, walls, before, 0) {
        in_pond(now, pond, substance) == in_pond(before, pond, substance)
      }
    }
  }
}

// An edge that lets brine through isn't sealed, so it's on the rim of no closed pond.
proof fn crossing_keeps_closed_ponds(
  crossing: Crossing,
  now: Stock,
  before: Stock,
  first: Stock,
  walls: Walls,
) {
  require have_closed_ponds_kept(before, first, walls)
  require has_stayed_between(crossing.near, crossing.far, now, before)
  require not is_sealed(crossing.edge, walls, first, 0) or identical(now, before)
  claim have_closed_ponds_kept(now, first, walls)
}

// The grams that cross each edge in a tick, toward the south or the east.
pub type Currents { by_edge: List<Int> } where by_edge.size == land.edge_id_count
pub Currents is Json

pub fn Currents.new() -> Currents { Currents { by_edge: List.filled(land.edge_id_count, 0) } }

pub fn Currents.at(self, edge: Edge) -> Int { @by_edge[edge.id()] }

// Every current is chosen before any water moves, so that no direction gets a head start.
pub fn Currents.run(edit self, edit stock: Stock, edit walls: Walls, tick: Int) {
  claim have_closed_ponds_kept(stock, old stock, old walls)
  claim walls.have_only_dropped(old walls)
  claim every id, plot in old stock.plots { stock.plots[id].crust == plot.crust }
  claim stock.heaps == old stock.heaps
  claim stock.rained == old stock.rained and stock.evaporated == old stock.evaporated

  for done, crossing in crossings {
    invariant walls.have_only_dropped(old walls)
    invariant every k in 0..done {
      if is_sealed(crossings[k].edge, old walls, stock, 0) { @by_edge[crossings[k].id] == 0 }
    }

    @steer(crossing, stock, edit walls)
  }

  for turn, crossing in crossings {
    invariant have_closed_ponds_kept(stock, old stock, old walls)

    spec before = stock
    current = @by_edge[crossing.id]
    if current > 0 { stock.pour(crossing.near, crossing.far, current) }
    if current < 0 { stock.pour(crossing.far, crossing.near, -current) }
    if (turn + tick) % ticks_between_stirs == 0 and walls.at(crossing.edge) == :nothing {
      stir(crossing, edit stock)
    }

    proof crossing_keeps_closed_ponds(crossing, stock, before, old stock, old walls)
  }
}

// A current keeps most of its speed, and gains some toward the lower side. That makes water rush in
// and slosh a little before it lies level.
fn Currents.steer(edit self, crossing: Crossing, stock: Stock, edit walls: Walls) {
  claim if is_sealed(crossing.edge, old walls, stock, 0) { @by_edge[crossing.id] == 0 }
  claim every id in 0..land.edge_id_count {
    id == crossing.id or @by_edge[id] == (old @by_edge)[id]
  }

  claim walls.have_only_dropped(old walls)

  barrier = walls.at(crossing.edge)
  sill = crossing.sill + (if barrier.holds_water() { wall_height } else { 0 })
  (near, far) = (depth_above(sill, crossing.near, stock), depth_above(sill, crossing.far, stock))
  var current = (@by_edge[crossing.id] * 9 / 10 + (near - far) / 5).clamp(-far, near)
  if barrier is :open_gate(_) {
    current = current.clamp(-most_through_a_gate, most_through_a_gate)
    walls.note_slack(crossing.edge, is_slack(near, far))
  }

  @by_edge[crossing.id] = current
}

// Water is slack when both sides are nearly level, or only a film is left on the sill.
fn is_slack(near: Grams, far: Grams) -> Bool {
  (near - far).abs() <= max(near, far) / 30 + millimeter / 40
}

// Trades equal amounts of brine, so that a pond comes to be equally strong all over.
fn stir(crossing: Crossing, edit stock: Stock) {
  claim has_stayed_between(crossing.near, crossing.far, stock, old stock)

  near = depth_above(crossing.sill, crossing.near, stock)
  traded = min(near, depth_above(crossing.sill, crossing.far, stock)) / 4
  if traded == 0 { return }
  stock.pour(crossing.near, crossing.far, traded)
  stock.pour(crossing.far, crossing.near, traded)
}
