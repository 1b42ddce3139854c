// The salt works as time passes: the weather, then the flow, then the settling.
import json { Json }
import ./flow { Currents, is_closed }
import ./holdings { in_pond, over_pond }
import ./land { PlotId }
import ./minerals { Mineral }
import ./plot { Plot, is_saturated, is_within_limits }
import ./stock { Stock }
import ./walls { Walls }
import ./weather { Sky, ticks_a_day, ticks_an_hour }

part proofs/works

pub type Works {
  pub stock: Stock,
  pub walls: Walls,
  pub readonly currents: Currents,
  pub readonly ticks: Int = 8 * ticks_an_hour,
  seed: Int,
}

pub Works is Json

pub fn Works.new(take walls: Walls, seed: Int) -> Works {
  Works { stock: Stock(), walls, currents: Currents(), seed }
}

// Whether the clock has started, the dike stands, and no current has more water than ever came in.
pub fn Works.is_sound(self) -> Bool {
  most = max(@stock.from_sea.water, @stock.rained)
  @ticks >= 0
    and land.edges.all(
      edge => (not edge.is_dike() or @walls.at(edge) != :nothing)
        and -most <= @currents.at(edge) <= most
    )
}

pub fn Works.day(self) -> Int { @ticks / ticks_a_day }

pub fn Works.hour(self) -> Int { @ticks % ticks_a_day / ticks_an_hour }

pub fn Works.sky(self, days_ahead: Int = 0) -> Sky { weather.sky_on(@day() + days_ahead, @seed) }

// The water that a plot loses in a tick, which is no more than it has.
spec fn drying_due(plot: Plot, sky: Sky, hour: Int) -> Int {
  (water, dissolved) = (plot.brine.water, plot.brine.dissolved)
  if water == 0 { return 0 }
  strength = (dissolved.chalk + dissolved.salt + dissolved.bitter) * 1000 / water
  min(water, sky.exact_evaporation(hour, strength))
}

pub fn Works.tick(edit self) {
  spec before = old self

  claim @ticks == before.ticks + 1

  // No weather or flood can harm salt that has been raked.
  claim @stock.heaps == old @stock.heaps
  claim every id in 0..land.plot_count { is_within_limits(@stock.plots[id].brine) }

  // Nothing settles out of weak brine: where a crust has grown, the brine can hold no more of it.
  claim every id in 0..land.plot_count {
    every mineral: Mineral {
      if @stock.plots[id].crust.grams(mineral) > before.stock.plots[id].crust.grams(mineral) {
        is_saturated(@stock.plots[id].brine, mineral)
      }
    }
  }

  // Just as much water falls and dries as the hour's weather says.
  claim @stock.rained == before.stock.rained + land.plot_count * before.sky().rain_at(before.hour())
  claim @stock.evaporated
    == before.stock.evaporated
      + before.stock.plots.sum(plot => drying_due(plot, before.sky(), before.hour()))

  // A closed pond neither loses nor gains a gram of any mineral, and only the weather changes its
  // water.
  claim have_closed_ponds_held(@stock, before.stock, before.walls, before.sky(), before.hour())

  // No wall comes down and no gate opens by itself.
  claim @walls.have_only_dropped(before.walls)

  (sky, hour) = (@sky(), @hour())
  expose(edit @stock, sky, hour)
  spec exposed = @stock
  @currents.run(edit @stock, edit @walls, @ticks)
  spec flowed = @stock
  settle_all(edit @stock)
  @ticks += 1
  proof closed_ponds_hold(before.stock, exposed, flowed, @stock, before.walls, sky, hour)
}

spec fn have_closed_ponds_held(
  now: Stock,
  before: Stock,
  walls: Walls,
  sky: Sky,
  hour: Int,
) -> Bool {
  every pond: List<PlotId> {
    if is_closed(pond, walls, before, sky.rain_at(hour)) { has_held(pond, now, before, sky, hour) }
  }
}

spec fn has_held(pond: [PlotId], now: Stock, before: Stock, sky: Sky, hour: Int) -> Bool {
  in_pond(now, pond, :water)
      == in_pond(before, pond, :water)
        + over_pond(pond, before.plots.map(plot => water_due(plot, sky, hour)))
    and every mineral: Mineral {
      in_pond(now, pond, :mineral(mineral)) == in_pond(before, pond, :mineral(mineral))
    }
}

// What the weather adds to a plot in a tick, which is negative when it dries.
spec fn water_due(plot: Plot, sky: Sky, hour: Int) -> Int {
  opaque

  sky.rain_at(hour) - drying_due(plot, sky, hour)
}

// Gives every plot one tick of weather.
fn expose(edit stock: Stock, sky: Sky, hour: Int) {
  spec before = old stock
  claim every id, plot in before.plots { is_weathered(stock.plots[id], plot, sky, hour) }
  claim stock.rained == before.rained + land.plot_count * sky.rain_at(hour)
  claim stock.evaporated
    == before.evaporated + before.plots.sum(plot => drying_due(plot, sky, hour))
  claim stock.heaps == before.heaps

  rain = sky.rain_at(hour)
  for id in 0..land.plot_count {
    invariant every k in 0..id { is_weathered(stock.plots[k], before.plots[k], sky, hour) }
    invariant every k in id..land.plot_count { stock.plots[k] == before.plots[k] }
    invariant stock.rained == before.rained + id * rain
    invariant stock.evaporated
      == before.evaporated + before.plots[..id].sum(plot => drying_due(plot, sky, hour))

    stock.rain_on(id, rain)
    stock.evaporate(id, sky.evaporation_at(hour, stock.plots[id].brine.strength()))
  }
}

spec fn is_weathered(now: Plot, before: Plot, sky: Sky, hour: Int) -> Bool {
  now.brine.water == before.brine.water + water_due(before, sky, hour)
    and now.brine.dissolved == before.brine.dissolved
    and now.crust == before.crust
}

fn settle_all(edit stock: Stock) {
  spec before = old stock
  claim every id, plot in before.plots { is_settled(stock.plots[id], plot) }
  claim stock.rained == before.rained and stock.evaporated == before.evaporated
  claim stock.heaps == before.heaps

  for id in 0..land.plot_count {
    // The plots so far have settled, and the rest are as they were.
    invariant every k in 0..id { is_settled(stock.plots[k], before.plots[k]) }
    invariant every k in id..land.plot_count { stock.plots[k] == before.plots[k] }

    stock.settle(id)
  }
}

spec fn is_settled(now: Plot, before: Plot) -> Bool {
  now.brine.water == before.brine.water and is_within_limits(now.brine) and every mineral: Mineral {
    now.grams(mineral) == before.grams(mineral)
      and (now.crust.grams(mineral) <= before.crust.grams(mineral)
        or is_saturated(now.brine, mineral))
  }
}
