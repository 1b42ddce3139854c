// What the player's pointer does to the world. Its places are on the land.
import shading { Vec2 }
import ./places
import ./rules/land { Edge }
import ./world { World }

// A gate is small, so a press this many plots from it still counts.
const gate_reach: F32 = 0.9

pub type Hand { pub readonly at: Vec2? = none, pressed_at: Vec2? = none }

pub fn Hand.new() -> Hand { Hand {} }

pub fn Hand.press(edit self, at: Vec2) { (@at, @pressed_at) = (at, at) }

pub fn Hand.move_to(edit self, at: Vec2) { @at = at }

pub fn Hand.release(edit self, edit world: World) {
  if @pressed_at.take() is not none and @gate(world) is some(edge) {
    world.works.walls.toggle(edge)
  }
}

// The gate that a press would open or shut.
pub fn Hand.gate(self, world: World) -> Edge? {
  places.nearest_edge(try @at, gate_reach, edge => world.works.walls.at(edge).is_gate())
}
