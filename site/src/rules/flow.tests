import ./land { east_from, south_from }

const sea_gate = south_from(0, 0)
const inner_gate = south_from(7, 0)

// The top row has two ponds: plots 0 to 6, and a terrace below them, plots 7 to 11.
type Bench { stock: Stock, walls: Walls, currents: Currents }

fn Bench.new() -> Bench {
  var walls = Walls()
  for x in 0..12 { walls.build(east_from(x, 1)) }
  walls.build(south_from(12, 0))
  walls.build(inner_gate)
  walls.fit_gate(inner_gate)
  walls.fit_gate(sea_gate)
  Bench { stock: Stock(), walls, currents: Currents() }
}

fn Bench.run(edit self, ticks: Int) {
  for tick in 0..ticks { @currents.run(edit @stock, edit @walls, tick) }
}

fn Bench.millimeters(self, from: Int, to: Int) -> List<Int> {
  @stock.plots[from..to].map(plot => (plot.brine.water + millimeter / 2) / millimeter)
}

test "the sea comes in only by an open gate, which drops once the pond is full" {
  var bench = Bench()
  bench.run(20)
  expect bench.stock.from_sea.water == 0

  bench.walls.open(sea_gate)
  bench.run(300)
  expect bench.walls.at(sea_gate) == :shut_gate
  expect bench.millimeters(0, 7).all(depth => 97 <= depth <= 103)
  expect bench.stock.plots[7..].all(plot => plot.brine.water == 0)
}

test "a batch runs right out of its pond, and lies level in the one below" {
  var bench = Bench()
  for id in 0..7 { bench.stock.pour(:sea, :plot(id), 50 * millimeter) }
  bench.walls.open(inner_gate)
  bench.run(300)
  expect bench.millimeters(0, 13) == [0, 0, 0, 0, 0, 0, 0, 70, 70, 70, 70, 70, 0]
  expect bench.walls.at(inner_gate) == :shut_gate
}

test "a pond that's too full spills over its walls" {
  var bench = Bench()
  for id in 7..12 { bench.stock.pour(:sea, :plot(id), 160 * millimeter) }
  bench.run(300)
  expect bench.millimeters(7, 12).all(depth => 120 <= depth <= 135)
  expect bench.stock.to_sea.water > 0
}

test "a wall holds 135 mm to the gram, and no more" {
  (extra, does_spill) = each((0, false), (100, true))
  var bench = Bench()
  for id in 7..12 { bench.stock.pour(:sea, :plot(id), 135 * millimeter + extra) }
  bench.run(8)
  expect (bench.stock.to_sea.water > 0) == does_spill
}

test "fresh water and seawater mix within a pond" {
  var bench = Bench()
  for id in 0..3 { bench.stock.pour(:sea, :plot(id), 50 * millimeter) }
  for id in 3..7 { bench.stock.rain_on(id, 50 * millimeter) }
  bench.run(900)
  expect bench.stock.plots[..7].all(plot => plot.brine.strength() == 17)
}
