// The works as the GPU sees it: a Tile for each plot, and a Joint for each corner.
import gpu
import shading { Vec2, Vec4, round, vec2, vec4 }
import ../rules/land { Corner, Edge, east_from, millimeter, south_from }
import ../rules/works { Works }
import ./shapes { to_line }

// `depth` is in millimeters, and the minerals are in kilograms. `current` is in millimeters a tick.
pub data Tile {
  depth: F32,
  dissolved: F32,
  chalk: F32,
  salt: F32,
  bitter: F32,
  terrace: F32,
  furrows: F32,
  current_x: F32,
  current_y: F32,
}

pub Tile is vector

// Each vector describes the edges to the west, east, north and south. `arms` says how far a wall
// reaches along each, and `joins` is 1 where one sheet of water can lie across it.
data Joint { arms: Vec4, joins: Vec4 }

pub type Tiles { tiles: gpu.Buffer<Tile>, joints: gpu.Buffer<Joint> }

pub fn Tiles.new(works: Works, furrows: [F32]) -> Tiles {
  tiles = List.filled_by(land.plot_count, id => tile_of(id, works, furrows[id]))
  joints = land.corners.map(corner => joint_of(corner, works))
  Tiles { tiles: gpu.Buffer.of(tiles), joints: gpu.Buffer.of(joints) }
}

fn tile_of(id: land.PlotId, works: Works, furrows: F32) -> Tile {
  (plot, x, y) = (works.stock.plots[id], id % land.columns, id / land.columns)
  eastward = works.currents.at(south_from(x, y)) + works.currents.at(south_from(x + 1, y))
  southward = works.currents.at(east_from(x, y)) + works.currents.at(east_from(x, y + 1))
  Tile {
    depth: F32(plot.brine.water) / millimeter,
    dissolved: F32(plot.brine.dissolved.weight()) / 1000,
    chalk: F32(plot.crust.chalk) / 1000,
    salt: F32(plot.crust.salt) / 1000,
    bitter: F32(plot.crust.bitter) / 1000,
    terrace: F32(land.terrace(id)),
    furrows,
    current_x: F32(eastward) / (2 * millimeter),
    current_y: F32(southward) / (2 * millimeter),
  }
}

fn joint_of(corner: Corner, works: Works) -> Joint {
  Joint {
    arms: around(corner, edge => match works.walls.at(edge) {
      :nothing => 0
      :wall => 1
      else => 0.17
    }),
    joins: around(corner, edge => if is_joined(edge, works) { 1 } else { 0 }),
  }
}

fn around(corner: Corner, measure: fn(Edge) -> F32) -> Vec4 {
  [west, east, north, south] = corner.edges()
  vec4(measure(west), measure(east), measure(north), measure(south))
}

fn is_joined(edge: Edge, works: Works) -> Bool {
  works.walls.at(edge) == :nothing
    and edge.sides() is (:plot(a), :plot(b))
    and land.terrace(a) == land.terrace(b)
}

// The grams of minerals in 1,000 grams of water.
pub fn Tile.strength(self) -> F32 { @dissolved * 10 / max(@depth, 0.0001) }

fn Tiles.tile_under(self, at: Vec2) -> Tile {
  row = at.y.to_int_clamped(0, land.rows - 1)
  @tiles.items()[row * land.columns + at.x.to_int_clamped(0, land.columns - 1)]
}

fn Tiles.joint_near(self, at: Vec2) -> Joint {
  row = round(at.y).to_int_clamped(0, land.rows)
  @joints.items()[row * (land.columns + 1) + round(at.x).to_int_clamped(0, land.columns)]
}

// Blends the four plots round the nearest corner, so that a pond looks like one sheet of water.
// Nothing is blended across a wall or a step.
pub fn Tiles.sample(self, at: Vec2) -> Tile {
  (corner, joins) = (at.map(round), @joint_near(at).joins)
  side = (at - corner).map(offset => if offset < 0 { -0.5 } else { 0.5 })
  (my_row, far_row) = if side.y < 0 { (joins.z, joins.w) } else { (joins.w, joins.z) }
  (my_column, far_column) = if side.x < 0 { (joins.x, joins.y) } else { (joins.y, joins.x) }

  mine = (at - corner).abs() + 0.5
  here = mine.x * mine.y
  beside = (1 - mine.x) * mine.y * my_row
  beyond = mine.x * (1 - mine.y) * my_column
  opposite = (1 - mine.x) * (1 - mine.y) * max(my_row * far_column, my_column * far_row)
  sum = @tile_under(corner + side) * here
    + @tile_under(corner + side * vec2(-1, 1)) * beside
    + @tile_under(corner + side * vec2(1, -1)) * beyond
    + @tile_under(corner - side) * opposite
  sum / (here + beside + beyond + opposite)
}

// The distance to the middle of the nearest wall, up to half a plot.
pub fn Tiles.to_wall(self, at: Vec2) -> F32 { to_arms(at - at.map(round), @joint_near(at).arms) }

// The same for any edge of a pond, which may be a gate or the step of a terrace.
pub fn Tiles.to_rim(self, at: Vec2) -> F32 {
  to_arms(at - at.map(round), @joint_near(at).joins.map(join => 1 - join))
}

fn to_arms(at: Vec2, arms: Vec4) -> F32 {
  across = if arms.x + arms.y > 0 { to_line(at, vec2(-arms.x, 0), vec2(arms.y, 0)) } else { 1 }
  down = if arms.z + arms.w > 0 { to_line(at, vec2(0, -arms.z), vec2(0, arms.w)) } else { 1 }
  min(min(across, down), 0.5)
}
