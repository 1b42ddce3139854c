// The salt works as time passes: the weather, then the flow, then the settling.
import ./flow { Currents }
import ./land
import ./plot { is_within_limits }
import ./stock { Stock }
import ./walls { Walls }
import ./weather { Sky, ticks_a_day, ticks_an_hour }

pub type Works {
  pub stock: Stock,
  pub walls: Walls,
  pub readonly currents: Currents,
  pub readonly ticks: Int = 8 * ticks_an_hour,
  seed: Int,
}

pub fn Works.new(take walls: Walls, seed: Int) -> Works {
  Works { stock: Stock(), walls, currents: Currents(), seed }
}

pub fn Works.day(self) -> Int { @ticks / ticks_a_day }

pub fn Works.hour(self) -> Int { @ticks % ticks_a_day / ticks_an_hour }

pub fn Works.sky(self, days_ahead: Int = 0) -> Sky { weather.sky_on(@day() + days_ahead, @seed) }

pub fn Works.tick(edit self) {
  // No weather or flood can harm salt that has been raked.
  claim @stock.heaps == old @stock.heaps
  claim every id in 0..land.plot_count { is_within_limits(@stock.plots[id].brine) }

  (sky, hour) = (@sky(), @hour())
  rain = sky.rain_at(hour)
  for id in 0..land.plot_count {
    @stock.rain_on(id, rain)
    @stock.evaporate(id, sky.evaporation_at(hour, @stock.plots[id].brine.strength()))
  }

  @currents.run(edit @stock, edit @walls, @ticks)
  for id in 0..land.plot_count { @stock.settle(id) }
  @ticks += 1
}
