import ./rules/plan

test "a salter walks round a pond, and only wades to a place that has no wall" {
  walls = plan.starting_walls()
  round_the_pond = between(Corner { x: 2, y: 0 }, Corner { x: 2, y: 3 }, walls)
  expect round_the_pond.map(corner => corner.x) == [2, 1, 0, 0, 0, 0, 1, 2]
  expect between(Corner { x: 2, y: 0 }, Corner { x: 2, y: 1 }, walls).size == 2
}
