import ./flow { Currents }
import ./land { east_from, millimeter, south_from }
import ./plan

test "the starting plan has three lines of four ponds, a lone pond and the flats" {
  survey = Survey(plan.starting_works(1))
  expect survey.ponds.map(pond => pond.plots.size)
    == [21, 15, 12, 12, 24, 15, 12, 9, 12, 10, 8, 10, 21, 39]
  expect List.filled_by(14, pond => survey.ponds_below(pond))
    == [3, 2, 1, 0, 3, 2, 1, 0, 3, 2, 1, 0, 0, 0]
  expect survey.sluices.size == 18
}

test "a wall divides a pond only once it's complete" {
  var works = plan.starting_works(1)
  for y in 0..2 { works.walls.build(south_from(2, y)) }
  expect Survey(works).ponds[0].plots.size == 21
  works.walls.build(south_from(2, 2))
  expect Survey(works).ponds[0].plots == [0, 1, 20, 21, 40, 41]
}

test "a sluice leads downhill, even northward, and a level gate isn't one" {
  var works = plan.starting_works(1)
  works.walls.fit_gate(east_from(7, 3))
  works.walls.fit_gate(east_from(2, 3))
  added = Survey(works).sluices
    .filter(sluice => sluice.edge.start.y == 3 and sluice.edge.heading == :east)
  expect added == [Sluice { edge: east_from(7, 3), above: 4, below: 1, is_open: false }]
}

test "a level gate is a sluice if the ground behind it goes on down, but not if that's a pocket" {
  var works = plan.starting_works(1)
  works.walls.dig(east_from(11, 8))
  (into_pocket, onto_flats) = (east_from(13, 6), east_from(7, 8))
  for edge in [into_pocket, onto_flats] { works.walls.fit_gate(edge) }
  edges = Survey(works).sluices.map(sluice => sluice.edge)
  expect edges.has(onto_flats) and not edges.has(into_pocket)
}

type Pick = Int where 0 <= it < 1000

fn Works.edges_with_walls(self) -> List<Edge> {
  land.edges.filter(edge => @walls.at(edge) == :wall)
}

// Lets water run, with no weather.
fn Works.let_run(edit self, ticks: Int) {
  var currents = Currents()
  for tick in 0..ticks { currents.run(edit @stock, edit @walls, tick) }
}

// The starting plan with some walls dug away, so that ponds reach over several terraces. Rain has
// fallen on it, and has run to the low end of each.
fn after_rain(dug: [Pick], water: Grams) -> Works {
  var works = Works(plan.starting_walls(), 1)
  walled = works.edges_with_walls()
  for pick in dug { works.walls.dig(walled[pick % walled.size]) }
  for id in 0..land.plot_count { works.stock.rain_on(id, water) }
  works.let_run(400)
  works
}

test "wherever a gate is fitted, it's only a sluice if its pond's water runs out by it" (
  dug: [Pick; 3],
) {
  set_time_limit(5m)
  rained_on = after_rain(dug, 5 * millimeter)
  var tried = 0
  for edge in rained_on.edges_with_walls() {
    var works = copy rained_on
    works.walls.fit_gate(edge)
    before = Survey(works)
    above = before.sluices.first_where(sluice => sluice.edge == edge)?.above else continue
    works.walls.open(edge)
    works.let_run(3)
    expect Survey(works).ponds[above].brine.water < before.ponds[above].brine.water - millimeter
    tried += 1
  }

  expect tried > 30
}

test "the flats are as deep as the water at their low end" {
  // The rain on 39 plots runs down to the 12 on the lowest terrace, and 10 mm make 32.5.
  flats = Survey(after_rain([], 10 * millimeter)).pond_with(219)
  expect flats.millimeters() == 32
}

type Rainfall = Int where 0 <= it <= 20 * millimeter

test "in any pond, water stands as deep as is said and no deeper, so a drained one has only a film" (
  dug: [Pick; 6],
  rainfall: Rainfall,
) {
  set_time_limit(5m)
  works = after_rain(dug, rainfall)
  for pond in Survey(works).ponds {
    depths = pond.plots.map(id => works.stock.plots[id].brine.water / millimeter)
    expect depths.has(pond.millimeters()) and depths.all(depth => depth <= pond.millimeters())
    expect pond.is_drained() == depths.all(depth => depth == 0)
  }
}
