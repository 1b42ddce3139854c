import ./land { east_from, south_from }
import ./plan

test "the starting plan has three lines of four ponds, a lone pond and the flats" {
  survey = Survey(plan.starting_works(1))
  expect survey.ponds.map(pond => pond.plots.size)
    == [21, 15, 12, 12, 24, 15, 12, 9, 12, 10, 8, 10, 21, 39]
  expect List.filled_by(14, pond => survey.ponds_below(pond))
    == [3, 2, 1, 0, 3, 2, 1, 0, 3, 2, 1, 0, 0, 0]
  expect survey.sluices.size == 18
}

test "a wall divides a pond only once it's complete" {
  var works = plan.starting_works(1)
  for y in 0..2 { works.walls.build(south_from(2, y)) }
  expect Survey(works).ponds[0].plots.size == 21
  works.walls.build(south_from(2, 2))
  expect Survey(works).ponds[0].plots == [0, 1, 20, 21, 40, 41]
}

test "a sluice leads downhill, even northward, and a level gate isn't one" {
  var works = plan.starting_works(1)
  works.walls.fit_gate(east_from(7, 3))
  works.walls.fit_gate(east_from(2, 3))
  added = Survey(works).sluices
    .filter(sluice => sluice.edge.start.y == 3 and sluice.edge.heading == :east)
  expect added == [Sluice { edge: east_from(7, 3), above: 4, below: 1, is_open: false }]
}
