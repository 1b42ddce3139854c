// How brine runs from plot to plot. This only chooses amounts, and the Stock does the moving, so no
// mistake here can lose a gram.
import ./land { Edge, Place, millimeter }
import ./minerals { Grams }
import ./stock { Stock }
import ./walls { Walls }

// The walls are low, so a pond that's deeper than this spills over.
const wall_height = 135 * millimeter
const most_through_a_gate = 22 * millimeter

// Stirring is costly and needn't be quick, so each edge has its turn once in this many ticks.
const ticks_between_stirs = 4

// What never changes about an edge. `sill` is the higher of the floors on its two sides.
data Crossing { edge: Edge, id: Int, near: Place, far: Place, sill: Int }

const crossings = land.edges.map(edge => {
  (near, far) = edge.sides()
  Crossing { edge, id: edge.id(), near, far, sill: max(floor_of(near), floor_of(far)) }
})

fn floor_of(place: Place) -> Int {
  if place is :plot(id) { land.floor(id) } else { 0 }
}

fn depth_above(sill: Int, place: Place, stock: Stock) -> Grams {
  level = match place {
    :plot(id) => land.floor(id) + stock.plots[id].brine.water
    :sea => land.sea_level
    :ditch => land.ditch_level
  }

  max(level - sill, 0)
}

// The grams that cross each edge in a tick, toward the south or the east.
pub type Currents { by_edge: List<Int> }

pub fn Currents.new() -> Currents { Currents { by_edge: List.filled(land.edge_id_count, 0) } }

pub fn Currents.at(self, edge: Edge) -> Int { @by_edge[edge.id()] }

// Every current is chosen before any water moves, so that no direction gets a head start.
pub fn Currents.run(edit self, edit stock: Stock, edit walls: Walls, tick: Int) {
  claim every id, plot in old stock.plots { stock.plots[id].crust == plot.crust }
  claim stock.heaps == old stock.heaps
  claim stock.rained == old stock.rained and stock.evaporated == old stock.evaporated

  for crossing in crossings { @steer(crossing, stock, edit walls) }

  for turn, crossing in crossings {
    current = @by_edge[crossing.id]
    if current > 0 { stock.pour(crossing.near, crossing.far, current) }
    if current < 0 { stock.pour(crossing.far, crossing.near, -current) }
    if (turn + tick) % ticks_between_stirs == 0 and walls.at(crossing.edge) == :nothing {
      stir(crossing, edit stock)
    }
  }
}

// A current keeps most of its speed, and gains some toward the lower side. That makes water rush in
// and slosh a little before it lies level.
fn Currents.steer(edit self, crossing: Crossing, stock: Stock, edit walls: Walls) {
  barrier = walls.at(crossing.edge)
  sill = crossing.sill + (if barrier.holds_water() { wall_height } else { 0 })
  (near, far) = (depth_above(sill, crossing.near, stock), depth_above(sill, crossing.far, stock))
  var current = (@by_edge[crossing.id] * 9 / 10 + (near - far) / 5).clamp(-far, near)
  if barrier is :open_gate(_) {
    current = current.clamp(-most_through_a_gate, most_through_a_gate)
    walls.note_slack(crossing.edge, is_slack(near, far))
  }

  @by_edge[crossing.id] = current
}

// Water is slack when both sides are nearly level, or only a film is left on the sill.
fn is_slack(near: Grams, far: Grams) -> Bool {
  (near - far).abs() <= max(near, far) / 30 + millimeter / 40
}

// Trades equal amounts of brine, so that a pond comes to be equally strong all over.
fn stir(crossing: Crossing, edit stock: Stock) {
  near = depth_above(crossing.sill, crossing.near, stock)
  traded = min(near, depth_above(crossing.sill, crossing.far, stock)) / 4
  if traded == 0 { return }
  stock.pour(crossing.near, crossing.far, traded)
  stock.pour(crossing.far, crossing.near, traded)
}
