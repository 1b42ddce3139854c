// The salt works and all that lives round it. It knows nothing of the page or the GPU.
import shading { saturate }
import ./rules/land
import ./rules/plan
import ./rules/weather
import ./rules/works { Works }
import ./yard { Yard }

const tick_seconds = 1.0 / F64(weather.ticks_a_second)

// `unspent` is the time that has passed since the last tick. `swings` says how far open the gate on
// each edge looks, from 0 to 1.
pub type World {
  pub works: Works,
  pub yard: Yard,
  pub readonly seconds: F64 = 0.0,
  pub readonly swings: List<F32>,
  unspent: F64 = 0.0,
}

pub fn World.new(seed: Int) -> World {
  works = plan.starting_works(seed)
  World { works, yard: Yard(works.stock), swings: List.filled(land.edge_id_count, F32(0)) }
}

pub fn World.advance(edit self, seconds: F64) {
  @seconds += seconds
  @unspent += seconds
  while @unspent >= tick_seconds {
    @works.tick()
    @unspent -= tick_seconds
  }

  @swing_gates(F32(seconds))
  @yard.animate(@works.stock, F32(seconds))
}

fn World.swing_gates(edit self, seconds: F32) {
  for edge in land.edges {
    turn = if @works.walls.at(edge) is :open_gate(_) { seconds } else { -seconds }
    @swings[edge.id()] = saturate(@swings[edge.id()] + turn * 3)
  }
}
