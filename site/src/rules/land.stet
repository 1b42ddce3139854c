// The ground that the works stand on: a grid of square plots, on four terraces that step down from
// the sea in the west. A ditch runs round the other three sides.
import ./minerals { Grams }

pub const columns = 20
pub const rows = 11
pub const plot_count = columns * rows
pub const corner_count = (columns + 1) * (rows + 1)
pub const edge_id_count = corner_count * 2

// A plot is 10 meters square, so a millimeter of water on it weighs this much. Heights are given in
// grams too, which lets a plot's floor and its water be added up.
pub const millimeter = 100_000

pub const lowest_terrace = 3
const terrace_drop = 120 * millimeter
pub const sea_depth = 100 * millimeter
pub const sea_level = lowest_terrace * terrace_drop + sea_depth
pub const ditch_level = -terrace_drop

const terrace_map: [Str; rows] = [
  "00000001111122223333",
  "00000001111122223333",
  "00000001111122223333",
  "00000000111112222333",
  "00000000111112222333",
  "00000000111112222333",
  "00000011111222233333",
  "00000011111222233333",
  "00000001111122223333",
  "00000001111122223333",
  "00000001111122223333",
]

pub type PlotId = Int where 0 <= it < plot_count

pub fn plot_at(x: Int, y: Int) -> PlotId? {
  if 0 <= x < columns and 0 <= y < rows { y * columns + x } else { none }
}

const terraces =
  List.filled_by(plot_count, plot => Int(terrace_map[plot / columns][plot % columns] - '0'))

// The terrace by the sea is number 0.
pub fn terrace(plot: PlotId) -> Int { terraces[plot] }

pub fn floor(plot: PlotId) -> Grams { (lowest_terrace - terrace(plot)) * terrace_drop }

// Anywhere that water can be.
pub type Place = plot(PlotId) | sea | ditch

fn place_at(x: Int, y: Int) -> Place {
  if plot_at(x, y) is some(plot) { :plot(plot) } else if x < 0 { :sea } else { :ditch }
}

// Where the lines of the grid cross. Corner (x, y) is the north-west one of plot (x, y).
pub data Corner { x: Int, y: Int }

pub fn Corner.id(self) -> Int { @y * (columns + 1) + @x }

pub fn Corner.is_on_land(self) -> Bool { 0 <= @x <= columns and 0 <= @y <= rows }

pub const corners =
  List.filled_by(corner_count, id => Corner { x: id % (columns + 1), y: id / (columns + 1) })

pub type Heading = east | south

// One side of a plot, where a wall or a gate can stand.
pub data Edge { start: Corner, heading: Heading }

pub fn east_from(x: Int, y: Int) -> Edge { Edge { start: Corner { x, y }, heading: :east } }

pub fn south_from(x: Int, y: Int) -> Edge { Edge { start: Corner { x, y }, heading: :south } }

// The edges that meet at a corner: to its west, east, north and south.
pub fn Corner.edges(self) -> [Edge; 4] {
  [east_from(@x - 1, @y), east_from(@x, @y), south_from(@x, @y - 1), south_from(@x, @y)]
}

pub const edges = corners
  .flat_map(corner => [east_from(corner.x, corner.y), south_from(corner.x, corner.y)])
  .filter(edge => edge.is_on_land())

pub fn Edge.id(self) -> Int { @start.id() * 2 + Int(@heading) }

pub fn Edge.end(self) -> Corner {
  match @heading {
    :east => Corner { x: @start.x + 1, y: @start.y }
    :south => Corner { x: @start.x, y: @start.y + 1 }
  }
}

pub fn Edge.is_on_land(self) -> Bool { @start.is_on_land() and @end().is_on_land() }

// What's to the edge's north or west, and then what's to its south or east.
pub fn Edge.sides(self) -> (Place, Place) {
  // A plot lies between its own four sides, and touches no other edge.
  claim every id in 0..plot_count {
    (column, row) = (id % columns, id / columns)
    (result.0 == :plot(id))
        == (self == east_from(column, row + 1) or self == south_from(column + 1, row))
      and (result.1 == :plot(id))
        == (self == east_from(column, row) or self == south_from(column, row))
  }

  (x, y) = (@start.x, @start.y)
  match @heading {
    :east => (place_at(x, y - 1), place_at(x, y))
    :south => (place_at(x - 1, y), place_at(x, y))
  }
}

// Whether it's part of the dike, which goes round the whole works.
pub fn Edge.is_dike(self) -> Bool { @sides() is not (:plot(_), :plot(_)) }

// The edges along a path between two corners, which goes the longer way first and turns once.
pub fn edges_between(from: Corner, to: Corner) -> List<Edge> {
  goes_across_first = (to.x - from.x).abs() >= (to.y - from.y).abs()
  (row, column) = if goes_across_first { (from.y, to.x) } else { (to.y, from.x) }
  var path = List<Edge>()
  for x in min(from.x, to.x)..max(from.x, to.x) { path.push(east_from(x, row)) }
  for y in min(from.y, to.y)..max(from.y, to.y) { path.push(south_from(column, y)) }
  path
}
