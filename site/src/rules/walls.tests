import ./land { east_from, south_from }

test "a gate needs a wall, and outlasts one that's drawn over it" {
  var walls = Walls()
  edge = east_from(4, 4)
  walls.fit_gate(edge)
  walls.open(edge)
  expect walls.at(edge) == :nothing

  walls.build(edge)
  walls.fit_gate(edge)
  walls.build(edge)
  expect walls.at(edge) == :shut_gate

  walls.toggle(edge)
  expect not walls.at(edge).holds_water()
  walls.toggle(edge)
  expect walls.at(edge).holds_water()
  walls.dig(edge)
  expect walls.at(edge) == :nothing
}

test "digging everywhere leaves the dike" {
  var walls = Walls()
  walls.fit_gate(south_from(0, 2))
  for edge in land.edges { walls.dig(edge) }
  expect walls == Walls()
}

test "nothing can be built off the land" {
  var walls = Walls()
  for edge in [east_from(-1, 3), east_from(20, 3), south_from(5, 11)] { walls.build(edge) }
  expect walls == Walls()
}
