// Converts between the grid of the rules and exact places on the land.
import shading { Vec2, floor, round, vec2 }
import ./rules/land { Corner, Edge, PlotId }
import ./rules/stock { HeapId }

// In plots.
pub const heap_spacing: F32 = 1.66

pub fn of_corner(corner: Corner) -> Vec2 { vec2(F32(corner.x), F32(corner.y)) }

pub fn of_edge(edge: Edge) -> Vec2 { (of_corner(edge.start) + of_corner(edge.end())) / 2 }

pub fn of_plot(id: PlotId) -> Vec2 { vec2(F32(id % land.columns), F32(id / land.columns)) + 0.5 }

// The heaps stand in a row, in the yard to the north of the ponds.
pub fn of_heap(id: HeapId) -> Vec2 { vec2(3.6 + F32(id) * heap_spacing, -1.75) }

pub fn middle_of(plots: [PlotId]) -> Vec2 {
  var sum = Vec2.zero()
  for id in plots { sum += of_plot(id) }
  sum / F32(plots.size)
}

pub fn plot_under(at: Vec2) -> PlotId? {
  land.plot_at(floor(at.x).to_int_clamped(), floor(at.y).to_int_clamped())
}

pub fn nearest_corner(at: Vec2) -> Corner {
  Corner {
    x: round(at.x).to_int_clamped(0, land.columns),
    y: round(at.y).to_int_clamped(0, land.rows),
  }
}

// The nearest edge of those that are wanted, if its middle is within reach.
pub fn nearest_edge(at: Vec2, reach: F32, is_wanted: fn(Edge) -> Bool) -> Edge? {
  land.edges
    .filter(edge => (of_edge(edge) - at).length() <= reach and is_wanted(edge))
    .min_by(edge => (of_edge(edge) - at).length())
}
