import ./land { Edge, millimeter, south_from }
import ./plan
import ./ponds { Survey }

const seed = 1

fn Works.run_hours(edit self, hours: Int) {
  for _ in 0..hours * ticks_an_hour { @tick() }
}

fn Works.crust(self, mineral: Mineral) -> Int {
  @stock.plots.sum(plot => plot.crust.grams(mineral))
}

test "a pond that's left alone drops chalk, then salt, then bitter salts" {
  var works = Works(plan.starting_walls(), seed)
  works.stock.pour(:sea, :plot(0), 130 * millimeter)
  var order = List<Mineral>()
  while order.size < 3 and works.day() < 2 {
    works.tick()
    fresh = Mineral.all.filter(mineral => works.crust(mineral) > 0 and not order.has(mineral))
    expect fresh.size <= 1
    order.append(fresh)
  }

  expect order == [:chalk, :salt, :bitter]
}

test "a storm dissolves the salt in a pan, but not a heap" {
  var works = Works(plan.starting_walls(), seed)
  for id in [16, 17] {
    works.stock.pour(:sea, :plot(id), 100 * millimeter)
    works.stock.evaporate(id, 100 * millimeter)
    works.stock.settle(id)
  }

  works.stock.rake(17, 0)
  works.ticks = 5 * ticks_a_day + 12 * ticks_an_hour
  expect works.sky() == :storm
  works.run_hours(1)
  expect works.crust(:salt) == 300_000

  works.run_hours(5)
  expect works.stock.rained == 48 * millimeter * land.plot_count
  expect works.crust(:salt) == 0 and works.stock.heaps[0].salt == 300_000
}

test "a tick dries seawater by the hour's sun, or else rains on it" {
  // At noon fresh water loses 4,400 g, at night half as much, and seawater loses 6% less.
  (day, hour, gained) = each((0, 12, -4136), (0, 23, -2068), (5, 13, 24_000))
  var works = Works(Walls(), seed)
  for edge in land.edges { works.walls.build(edge) }
  works.stock.pour(:sea, :plot(30), 10 * millimeter)
  works.ticks = day * ticks_a_day + hour * ticks_an_hour
  works.tick()
  expect works.stock.plots[30].brine.water == 10 * millimeter + gained
  expect works.stock.plots[30].brine.dissolved == works.stock.from_sea.dissolved
}

// The claim about closed ponds would be no use if the real ones didn't count as closed.
test "behind shut gates, each pond of the starting works keeps its minerals under every sky" {
  sky = each(Sky.sunny, :windy, :cloudy, :shower, :storm)
  var works = plan.starting_works(seed)
  works.ticks = 12 * ticks_an_hour
  while works.sky() != sky { works.ticks += ticks_a_day }
  before = Survey(works).ponds.map(pond => pond.crust.plus(pond.brine.dissolved))
  works.run_hours(2)
  expect Survey(works).ponds.map(pond => pond.crust.plus(pond.brine.dissolved)) == before
}

test "the forecast comes true" {
  var works = Works(Walls(), seed)
  forecast = List.filled_by(60, ahead => works.sky(ahead))
  for day, sky in forecast {
    works.ticks = day * ticks_a_day + 500
    expect works.sky() == sky
  }

  expect Sky.all.all(sky => forecast.has(sky))
}

// Edits are kept to one corner of the land, so that they often meet.
type Near = Int where 0 <= it <= 2
type Edit = build | fit_gate | dig | toggle | rake | ship
data Move { edit_kind: Edit, x: Near, y: Near, heading: land.Heading }

test "whatever the player does, the books balance and no brine is left past a limit" (
  moves: [Move; 4],
) {
  set_time_limit(2m)
  var works = Works(plan.starting_walls(), seed)
  works.walls.open(south_from(0, 1))
  for move in moves {
    edge = Edge { start: land.Corner { x: move.x, y: move.y }, heading: move.heading }
    match move.edit_kind {
      :build => works.walls.build(edge)
      :fit_gate => works.walls.fit_gate(edge)
      :dig => works.walls.dig(edge)
      :toggle => works.walls.toggle(edge)
      :rake => works.stock.rake(move.y * land.columns + move.x, 0)
      :ship => _ = works.stock.ship(0)
    }

    for _ in 0..3 { works.tick() }
  }

  stock = works.stock
  for mineral in Mineral.all {
    var found = stock.heaps[0].plus(stock.shipped).plus(stock.to_sea.dissolved)
    for plot in stock.plots {
      found = found.plus(plot.crust).plus(plot.brine.dissolved)
      expect plot.brine.dissolved.grams(mineral) * 1000 <= plot.brine.water * mineral.limit
    }

    expect found.grams(mineral) == stock.from_sea.dissolved.grams(mineral)
  }
}
