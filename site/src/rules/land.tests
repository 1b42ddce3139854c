test "every row steps down through all four terraces" {
  for y in 0..rows {
    row = terraces[y * columns..(y + 1) * columns]
    expect row[0] == 0 and row[columns - 1] == lowest_terrace
    for x in 1..columns { expect row[x] - row[x - 1] is 0 | 1 }
  }
}

test "the sea is to the west, and the ditch is on the other sides" {
  expect south_from(0, 1).sides() == (:sea, :plot(20))
  expect south_from(20, 0).sides() == (:plot(19), :ditch)
  expect east_from(0, 0).sides() == (:ditch, :plot(0))
  expect east_from(0, 11).sides() == (:plot(200), :ditch)
  expect east_from(3, 1).sides() == (:plot(3), :plot(23))
  expect edges.count(edge => edge.is_dike()) == 62
}

test "each edge has an id of its own" {
  expect edges.size == 20 * 12 + 21 * 11
  expect Set.of(edges.map(edge => edge.id())).size == edges.size
}

test "a path goes the longer way first" {
  from = Corner { x: 5, y: 5 }
  expect edges_between(from, from).is_empty()
  expect edges_between(from, Corner { x: 3, y: 6 })
    == [east_from(3, 5), east_from(4, 5), south_from(3, 5)]
  expect edges_between(from, Corner { x: 6, y: 3 })
    == [east_from(5, 3), south_from(5, 3), south_from(5, 4)]
}
