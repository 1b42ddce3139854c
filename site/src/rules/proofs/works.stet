// Follows a closed pond through a tick's weather, flow and settling.
part of works

proof fn closed_ponds_hold(
  before: Stock,
  exposed: Stock,
  flowed: Stock,
  now: Stock,
  walls: Walls,
  sky: Sky,
  hour: Int,
) {
  require every id, plot in before.plots { is_weathered(exposed.plots[id], plot, sky, hour) }
  require flow.have_closed_ponds_kept(flowed, exposed, walls)
  require every id, plot in flowed.plots { is_settled(now.plots[id], plot) }
  claim have_closed_ponds_held(now, before, walls, sky, hour)

  prove every pond: List<PlotId> {
    if is_closed(pond, walls, before, sky.rain_at(hour)) { has_held(pond, now, before, sky, hour) }
  } by {
    prove is_closed(pond, walls, exposed, 0)
    weather_adds_up(pond, exposed, before, sky, hour)
    holdings.same_plots_hold_the_same(now, flowed, pond, :water)
    prove every mineral: Mineral {
      in_pond(now, pond, :mineral(mineral)) == in_pond(before, pond, :mineral(mineral))
    } by {
      holdings.same_plots_hold_the_same(exposed, before, pond, :mineral(mineral))
      holdings.same_plots_hold_the_same(now, flowed, pond, :mineral(mineral))
    }
  }
}

proof fn weather_adds_up(pond: [PlotId], now: Stock, before: Stock, sky: Sky, hour: Int) {
  spec gains = before.plots.map(plot => water_due(plot, sky, hour))

  require every id, plot in before.plots { is_weathered(now.plots[id], plot, sky, hour) }

  claim in_pond(now, pond, :water) == in_pond(before, pond, :water) + over_pond(pond, gains)
}
