// The salt works and all that lives round it. It knows nothing of the page or the GPU.
import ./rules/plan
import ./rules/weather
import ./rules/works { Works }

const tick_seconds = 1.0 / F64(weather.ticks_a_second)

// `unspent` is the time that has passed since the last tick.
pub type World { pub works: Works, pub readonly seconds: F64 = 0.0, unspent: F64 = 0.0 }

pub fn World.new(seed: Int) -> World { World { works: plan.starting_works(seed) } }

pub fn World.advance(edit self, seconds: F64) {
  @seconds += seconds
  @unspent += seconds
  while @unspent >= tick_seconds {
    @works.tick()
    @unspent -= tick_seconds
  }
}
