import random
import shading { vec2 }
import ./rules/heap
import ./rules/land { east_from, south_from }
import ./testing/worlds { desktop, drag, put_heap }

test "a click works the gate that's near, and nothing where there's none" {
  var world = World(1)
  expect drag(edit world, :tend, [vec2(3, 4.5)]) is none
  expect drag(edit world, :tend, [vec2(0.5, 4.9)]) == :worked_gate
  expect land.edges.filter(edge => world.works.walls.at(edge) is :open_gate(_))
    == [south_from(0, 4)]
}

test "one quick stroke rakes each plot that it crosses, but none beyond the wall" {
  var world = World(1)
  before = copy world.works.stock.plots
  crossed = Minerals.by(mineral => before[16..20].sum(plot => plot.crust.grams(mineral)))
  path = [vec2(21, 0.5), vec2(1, 0.5)]
  expect drag(edit world, :rake, path) == :raked(crossed) and heap.grade(crossed) == :flower
  expect world.works.stock.plots[..16] == before[..16]

  // There's nothing left, so a second stroke starts no heap.
  expect drag(edit world, :rake, path) is none
}

test "a rake that's held down for days keeps its heap from the boat and the crew" {
  set_time_limit(3m)
  var world = World(1), hand = Hand(desktop)
  crust = world.works.stock.plots[16].crust
  _ = hand.pick_up(:rake, edit world)
  hand.press(vec2(16.5, 0.5), edit world)
  world.advance(each(120.0, 400.0))
  expect hand.release(edit world) == :raked(crust)
}

test "however a stroke is broken off, its heap is finished, and the next stroke has its own" {
  var world = World(1), hand = Hand(desktop)
  crusts = world.works.stock.plots[16..18].map(plot => plot.crust)
  _ = hand.pick_up(:rake, edit world)
  hand.press(vec2(16.5, 0.5), edit world)
  expect world.yard.is_growing(3)
  match each(0..3) {
    0 => expect hand.withdraw(edit world) == :raked(crusts[0])
    1 => expect hand.pick_up(:rake, edit world) == :raked(crusts[0])
    else => hand.press(vec2(16.5, -5), edit world)
  }

  expect not world.yard.is_growing(3)
  hand.press(vec2(17.5, 0.5), edit world)
  expect hand.release(edit world) == :raked(crusts[1]) and world.works.stock.heaps[3..5] == crusts
}

test "a full yard sells its oldest heap to make room" {
  var world = World(1)
  oldest = world.works.stock.heaps[0]
  for x in 0..7 { _ = drag(edit world, :rake, [vec2(F32(x) + 0.5, 0.5)]) }
  expect world.yard.coins == 0
  _ = drag(edit world, :rake, [vec2(16.5, 0.5)])
  expect world.works.stock.shipped == oldest and world.yard.coins == 26
}

test "a yard with room sells nothing, even after the boat has passed over a heap" {
  set_time_limit(3m)
  var world = World(1), hand = Hand(desktop)
  _ = hand.pick_up(:rake, edit world)
  hand.press(vec2(0.5, 0.5), edit world)
  world.advance(120.0)
  _ = hand.release(edit world)
  shipped = world.works.stock.shipped
  room = world.works.stock.heaps.count(pile => pile.weight() == 0)
  expect room >= 2
  for x in 1..=room {
    expect drag(edit world, :rake, [vec2(F32(x) + 0.5, 0.5)]) is not none
  }

  expect world.works.stock.shipped == shipped
}

test "a wall across the flats makes a pond, and digging it away unmakes it" {
  var world = World(1)
  before = copy world.works.walls
  path = [vec2(11.8, 8.2), vec2(12.3, 40)]
  _ = drag(edit world, :wall, path)
  expect Survey(world.works).pond_with(167).plots.size == 15

  _ = drag(edit world, :gate, [vec2(12.1, 9.4)])
  expect world.works.walls.at(south_from(12, 9)) == :shut_gate

  _ = drag(edit world, :dig, path)
  expect world.works.walls == before
}

test "a shaky click digs the one wall that's under it" {
  var world = World(1)
  var expected = copy world.works.walls
  expected.dig(east_from(2, 3))
  _ = drag(edit world, :dig, [vec2(2.45, 3.55), vec2(2.55, 3.45)])
  expect world.works.walls == expected
}

test "with any tool, the edges that are marked are just those that change when it's let go" (
  seed: Int,
) {
  var world = World(1), hand = Hand(desktop), rng = random.new(seed)
  for _ in 0..40 {
    start = vec2(F32(rng.below(41)), F32(rng.below(23))) / 2
    way = vec2(F32(rng.between(-6, 6)), F32(rng.between(-6, 6))) * F32(rng.below(2))
    _ = hand.pick_up(Tool.all[rng.below(Tool.all.size)], edit world)
    hand.press(start, edit world)
    hand.move_to(start + way, edit world)
    (marked, before) = (hand.targets(world), copy world.works.walls)
    _ = hand.release(edit world)
    changed = land.edges.filter(edge => world.works.walls.at(edge) != before.at(edge))
    expect (hand.tool, marked.sorted_by(edge => edge.id())) == (hand.tool, changed)
  }
}

test "a stroke that's canceled builds nothing" {
  var world = World(1), hand = Hand(desktop)
  _ = hand.pick_up(:wall, edit world)
  hand.press(vec2(12, 8), edit world)
  hand.move_to(vec2(12, 11), edit world)
  _ = hand.withdraw(edit world)
  expect hand.release(edit world) is none and world.works.walls == World(1).works.walls
}

test "the dike stands and the crew stays ashore, through days of scribbling with every tool" {
  set_time_limit(3m)
  seed = each(0..4)
  var world = World(seed), rng = random.new(seed)
  for _ in 0..400 {
    (x, y) = rng.float32_pair()
    start = vec2(x * 24 - 2, y * 15 - 2)
    end = start + vec2(F32(rng.between(-6, 6)), F32(rng.between(-6, 6))) * F32(rng.below(2))
    _ = drag(edit world, Tool.all[rng.below(Tool.all.size)], [start, end])
    world.advance(0.5)
    expect world.crew.salters.all(salter => 0 <= salter.at.x <= 20 and 0 <= salter.at.y <= 11)
  }

  expect land.edges.all(edge => not edge.is_dike() or world.works.walls.at(edge) != :nothing)
}

test "a click with Tend promises a heap or takes it back, but no drag or other tool does" {
  var world = World(1)
  (clean, beside) = (places.of_heap(2), places.of_heap(3))
  for tool in [Tool.rake, :wall, :gate, :dig] { _ = drag(edit world, tool, [clean]) }
  for path in [[beside, clean], [clean, beside], [beside, beside]] {
    expect drag(edit world, :tend, path) is none
  }

  var tipped = copy world
  expect drag(edit tipped, :tend, [places.of_heap(1), clean]) is some(:tried_tip(_))
  expect tipped.yard.promised.is_empty()

  expect world.yard.promised.is_empty()
  expect drag(edit world, :tend, [clean, clean + 0.2]) == :toggled_promise
  expect world.yard.promised == [2]
  expect drag(edit world, :tend, [clean]) == :toggled_promise and world.yard.promised.is_empty()
}

test "a heap that a salter is raking is refused until it's finished" {
  var world = World(1)
  while not world.yard.is_growing(3) { world.advance(0.05) }
  expect drag(edit world, :tend, [places.of_heap(3)]) == :promise_refused(:unfinished)
  while world.yard.is_growing(3) { world.advance(0.05) }
  expect drag(edit world, :tend, [places.of_heap(3)]) == :toggled_promise
  expect world.yard.promised == [3]
}

test "a drag with Tend tips its heap onto the one where it ends, and none that it passed over" {
  var world = World(1)
  before = copy world.works.stock.heaps
  path = [places.of_heap(0), places.of_heap(1), vec2(0, 4.5), places.of_heap(2)]
  joined = before[0].plus(before[2])
  expect drag(edit world, :tend, path) == :tried_tip(:makes(joined))
  expect world.works.stock.heaps[..3] == [Minerals {}, before[1], joined]
  expect world.works.walls == World(1).works.walls
}

test "a heap that's let go at an empty place, a gate or back at home changes and marks nothing" {
  var world = World(1), hand = Hand(desktop)
  hand.press(places.of_heap(2), edit world)
  hand.move_to(places.of_heap(1), edit world)
  hand.move_to(each(places.of_heap(5), vec2(0, 4.5), places.of_heap(2)), edit world)
  expect hand.targets(world).is_empty() and hand.tip_aimed_at(world) is none
  expect hand.release(edit world) is none and world.kept() == World(1).kept()
}

test "no other tool tips, and nor does a drag that's broken off" {
  var world = World(1), hand = Hand(desktop)
  (from, onto) = (places.of_heap(2), places.of_heap(1))
  for tool in [Tool.rake, :wall, :gate, :dig] {
    expect drag(edit world, tool, [from, onto]) is none
  }

  hand.press(from, edit world)
  hand.move_to(onto, edit world)
  _ = if each(true, false) { hand.withdraw(edit world) } else { hand.pick_up(:tend, edit world) }
  hand.move_to(onto, edit world)
  expect hand.release(edit world) is none and world.works.stock == World(1).works.stock
}

test "a heap that's sold while it's carried isn't tipped, and nor is the next in its place" {
  set_time_limit(3m)
  var world = World(1), hand = Hand(desktop)
  hand.press(places.of_heap(0), edit world)
  hand.move_to(places.of_heap(2), edit world)
  pile = world.works.stock.heaps[0]
  while world.yard.coins == 0 { world.advance(0.05) }

  // The next heap there has just the same grams.
  if each(true, false) { expect put_heap(edit world, pile) == 0 }
  before = world.kept()
  expect hand.release(edit world) == :tried_tip(:refused(:sold)) and world.kept() == before
}

test "a heap that's finished while it's carried is tipped whole" {
  var world = World(1), hand = Hand(desktop)
  while not world.yard.is_growing(3) { world.advance(0.05) }
  hand.press(places.of_heap(3), edit world)
  hand.move_to(places.of_heap(2), edit world)
  while world.yard.is_growing(3) { world.advance(0.05) }
  joined = world.works.stock.heaps[2].plus(world.works.stock.heaps[3])
  expect hand.release(edit world) == :tried_tip(:makes(joined))
}

test "a click on a label that lies by a gate is on the heap, and one beside it works the gate" {
  var world = World(1), hand = Hand(View(vec2(568, 320)))
  _ = drag(edit world, :gate, [vec2(6.5, 0)])
  for (at, is_on_gate) in [(vec2(6.6, -0.2), false), (vec2(6.5, 0.7), true)] {
    hand.move_to(at, edit world)
    expect hand.targets(world).is_empty() != is_on_gate
    hand.press(at, edit world)
    expect (hand.release(edit world) == :worked_gate) == is_on_gate and world.yard.promised == [2]
  }
}

test "when the picture moves under a rake, it takes the plot that it's now on, and none between" {
  var world = World(1), hand = Hand(desktop.zoomed(2, vec2(-1280, 0)))
  before = copy world.works.stock.plots
  _ = hand.pick_up(:rake, edit world)
  hand.press(vec2(16.5, 0.5), edit world)
  hand.look_through(desktop, desktop.pixel_of(vec2(19.5, 0.5)), edit world)
  expect hand.release(edit world) == :raked(before[16].crust.plus(before[19].crust))
}

test "Tend works a gate only if the press begins and ends at that gate" {
  var world = World(1)
  gates = land.edges.filter(edge => world.works.walls.at(edge).is_gate())
  start = gates[each(0..gates.size)]
  for end in gates {
    path = [places.of_edge(start), vec2(10, 9.5), places.of_edge(end)]
    expect (drag(edit world, :tend, path) == :worked_gate) == (start == end)
    expect drag(edit world, :tend, path[1..]) is none
  }

  expect land.edges.filter(edge => world.works.walls.at(edge) is :open_gate(_)) == [start]
}
