import ./rules/heap
import ./rules/minerals { Mineral }
import ./rules/orders { Order }
import ./rules/ponds { Survey }
import ./rules/weather { ticks_an_hour }
import ./testing/worlds {
  deliver, heap_with, leave_last_order, put_heap, put_promised, run_until, tick_at, with_bare_yard,
}

fn due_day(world: World, mineral: Mineral) -> Int? {
  world.yard.orders.open_for(mineral).map(order => order.due + 1)
}

// Runs until the boat has loaded one more heap, and returns what was paid.
fn load_next(edit world: World) -> Int {
  (coins, shipped) = (world.yard.coins, world.works.stock.shipped)
  while world.works.stock.shipped == shipped { world.advance(0.05) }
  world.yard.coins - coins
}

// Rakes the whole pond that a plot is in.
fn rake_pond(edit world: World, plot: PlotId) -> Minerals {
  for id in Survey(world.works).pond_with(plot).plots { world.rake(id) }
  world.finish_stroke() else panic("There was nothing to rake.")
}

fn promise(edit world: World, pile: Minerals) -> PromiseRefusal? {
  world.toggle_promise(world.works.stock.heaps.find(pile) else panic("There's no such heap."))
}

test "the boat's first purchase is the promised heap, which fills the first salt order" {
  var world = World(1)
  expect [Mineral.salt, :chalk, :bitter].map(it => due_day(world, it)) == [3, 3, 5]
  expect world.toggle_promise(1) == :unsuited(world.works.stock.heaps[1])
  expect world.toggle_promise(2) is none
  expect load_next(edit world) == 383 + 200 and world.works.day() == 0
  expect world.boat.cargo.map(load => load.heap.weight()) == [3_839_329]
  expect world.yard.orders.open_for(:salt) == Order { terms: :second_salt, due: 6, delivered: 0 }
}

test "a promise that's taken back counts for nothing, and nor does any other sale" {
  set_time_limit(3m)
  var world = World(1)
  for _ in 0..2 { _ = world.toggle_promise(2) }
  clean = world.works.stock.heaps[2]
  run_until(edit world, tick_at(4, 0))
  expect world.boat.cargo.any(load => load.heap == clean)
  expect world.yard.orders == World(1).yard.orders
}

test "a late order stays open for half its reward, and the next has its full time" {
  set_time_limit(3m)
  var world = World(1)
  world.set_crew_working(false)

  // The last call that's in time has gone by the last hour of day 3.
  run_until(edit world, each(tick_at(3, 23), tick_at(4, 12)))
  expect world.toggle_promise(2) is none
  expect load_next(edit world) == 383 + 100 and world.works.day() + 1 == 5
  expect due_day(world, :salt) == 11
}

test "brine that's left to dry after its salt is raked fills the order for bitter salts" {
  set_time_limit(3m)
  var world = World(1)
  world.set_crew_working(false)
  run_until(edit world, 880)
  salty = rake_pond(edit world, 16)
  expect (salty.weight(), heap.purity(salty)) == (4_745_615, 9709)

  run_until(edit world, tick_at(4, 12))
  amber = rake_pond(edit world, 16)
  expect (amber.weight(), heap.share(amber, :bitter)) == (2_994_376, 4207)
  expect promise(edit world, amber) is none
  run_until(edit world, tick_at(6, 0))
  expect world.yard.coins == 400 and due_day(world, :bitter) == 13
}

test "the last order goes by the gram, both in a heap's share and in its weight" {
  (delivered, paid, filled) = each((5_999_999, 400, 8), (6_000_000, 3400, 9))
  var world = with_bare_yard()
  leave_last_order(edit world, delivered)
  (enough, short) =
    (Minerals { salt: 3_900_000, chalk: 100_000 }, Minerals { salt: 3_900_000, chalk: 100_001 })
  for pile in [short, enough] { _ = put_heap(edit world, pile) }
  expect promise(edit world, short) == :unsuited(short) and promise(edit world, enough) is none
  expect load_next(edit world) == paid and world.yard.orders.filled.size == filled
}

test "heaps that are promised to a third order are freed once it's filled" {
  var world = with_bare_yard()
  leave_last_order(edit world, 9_000_000)
  for _ in 0..3 { _ = put_promised(edit world, Minerals { salt: 1_000_000 }) }
  expect load_next(edit world) == 100 + 3000 and world.yard.promised.is_empty()
  run_until(edit world, tick_at(2, 0))
  expect world.boat.cargo.size == 1
}

test "when an order is filled, its heaps pass to the next if they reach its share" {
  var world = with_bare_yard()
  for grams in [3_000_000, 10_000_000] { deliver(edit world, Minerals { salt: grams }) }
  ids = [9720, 9730, 9760].map(
    share => put_promised(edit world, heap_with(:salt, share, 4_000_000))
  )
  expect load_next(edit world) == 400 + 1000 and world.yard.promised == [ids[2]]
  expect load_next(edit world) == 400
  expect world.yard.orders.open_for(:salt)
    == Order { terms: :third_salt, due: 10, delivered: 4_000_000 }

  run_until(edit world, tick_at(2, 0))
  expect world.works.stock.heaps.filter(pile => pile.weight() > 0)
    == [heap_with(:salt, 9730, 4_000_000)]
}

test "the boat takes promised heaps by their age, and then the oldest others, but four in all" {
  var world = with_bare_yard()
  piles = List.filled_by(10, k => Minerals { salt: 100_000 + k })
  for pile in piles { _ = put_heap(edit world, pile) }
  for k in [8, 3, 6] { _ = promise(edit world, piles[k]) }
  run_until(edit world, tick_at(2, 0))
  expect world.boat.cargo.map(load => load.heap) == [3, 6, 8, 0].map(k => piles[k])
  expect world.yard.orders.open_for(:salt)?.delivered == 300_017
}

test "in a full yard with four promises, the player and all four salters find places" {
  var world = with_bare_yard()
  piles = List.filled_by(10, k => Minerals { salt: (k + 1) * 1_000_000 })
  ids = piles.map(pile => put_heap(edit world, pile))
  for id in ids[..4] { expect world.toggle_promise(id) is none }
  expect world.toggle_promise(ids[4]) == :too_many

  before = copy world.yard
  world.rake(16)
  expect world.yard.place_kept_for(:player) == ids[4] and world.yard.coins == before.coins + 500
  expect world.toggle_promise(ids[4]) == :unfinished
  for number in 0..4 {
    world.yard.rake(:salter(number), 36 + number, edit world.works.stock)
    expect world.yard.place_kept_for(:salter(number)) == ids[5 + number]
  }

  expect ids[..4].map(id => world.works.stock.heaps[id]) == piles[..4]
  expect world.yard.promised == before.promised and world.yard.orders == before.orders
}

test "the boat moors at the hour that was given for its next call, for a month" {
  set_time_limit(10m)
  var world = World(1), calls = List<Int>()
  world.set_crew_working(false)
  while world.works.day() < 30 {
    (hour, was_away) = (world.hour_of_next_call(), not world.boat.is_taking_heaps())
    world.advance(0.25)
    if was_away and world.boat.is_taking_heaps() {
      expect (world.works.ticks - hour * ticks_an_hour).abs() <= ticks_an_hour / 2
      calls.push(hour)
    }
  }

  expect calls == List.filled_by(15, k => 15 + k * 48)
}

// This goes by the pond's card.
fn run_until_settling(edit world: World, plot: PlotId, mineral: Mineral) {
  while Survey(world.works).pond_with(plot).fullness(mineral, world.works.stock) < 100 {
    world.advance(0.05)
  }
}

test "the help's three ways give heaps that reach the shares of the third orders" {
  set_time_limit(3m)
  var world = World(1)
  world.set_crew_working(false)
  expect heap.share(rake_pond(edit world, 0), :chalk) >= 9900

  pan = each(13, 16, 78)
  run_until_settling(edit world, pan, :salt)
  _ = rake_pond(edit world, pan)
  run_until_settling(edit world, pan, :bitter)
  expect heap.share(rake_pond(edit world, pan), :salt) >= 9750

  run_until(edit world, tick_at(6, 12))
  expect heap.share(rake_pond(edit world, pan), :bitter) >= 4100
}

fn tip(edit world: World, from: HeapId, onto: HeapId) -> TipOutcome {
  if from == onto { panic("A tip takes two heaps.") }
  world.tip(world.yard.grip(from), onto)
}

test "the three first heaps are tipped into one, for no coins" {
  var world = World(1)
  (road, kitchen) = (world.works.stock.heaps[0], Minerals { chalk: 601_462, salt: 6_378_667 })
  expect tip(edit world, 1, 2) == :makes(kitchen)
  expect world.works.stock.heaps[..3] == [road, Minerals {}, kitchen]
  expect (heap.grade(kitchen), heap.price(kitchen)) == (:kitchen, 349)
  expect world.yard.orders.suited_by(kitchen) is none

  _ = tip(edit world, 2, 0)
  all = world.works.stock.heaps[0]
  expect (all.weight(), heap.purity(all), heap.price(all)) == (12_180_129, 8438, 243)
  expect world.works.stock.heaps[1..].all(pile => pile.weight() == 0)
  expect world.yard.coins == 0 and world.works.stock.shipped == Minerals {}
}

test "two heaps of chalk that are tipped together fill the chalk order in one load" {
  var world = World(1)
  world.set_crew_working(false)  // On the page, the first stroke does this.
  expect [60, 120].map(plot => rake_pond(edit world, plot))
    == [Minerals { chalk: 1_642_800 }, Minerals { chalk: 905_148 }]
  expect tip(edit world, 4, 3) == :makes(Minerals { chalk: 2_547_948 })
  expect world.toggle_promise(3) is none
  while not world.boat.is_leaving() { world.advance(0.05) }
  expect world.boat.cargo.map(load => load.heap) == [Minerals { chalk: 2_547_948 }]
  expect world.yard.coins == 200 and world.works.day() == 0
}

test "tipped either way, a blend suits the third salt order by the gram" {
  (more_in_poor, more_in_good, purity) = each((0, 0, 9750), (1, 0, 9749), (0, 1, 9749))
  var world = with_bare_yard()
  leave_last_order(edit world, 1)
  poor = put_heap(edit world, Minerals { salt: 930_000, chalk: 70_000 + more_in_poor })
  good = put_heap(edit world, Minerals { salt: 2_970_000, chalk: 30_000 + more_in_good })
  (from, onto) = each((poor, good), (good, poor))
  _ = tip(edit world, from, onto)
  blend = world.works.stock.heaps[onto]
  expect (blend.weight(), heap.purity(blend), heap.price(blend))
    == (4_000_000 + more_in_poor + more_in_good, purity, 400)
  expect world.yard.orders.suited_by(blend)?.terms
    == if purity == 9750 { some(orders.Terms.third_salt) } else { none }
}

test "the joined heap is as old as the one that was tipped onto" {
  (from, onto, bought) = each((0, 5, 100_001), (5, 0, 200_005))
  var world = with_bare_yard()
  ids = List.filled_by(6, k => put_heap(edit world, Minerals { salt: 100_000 + k }))
  _ = tip(edit world, ids[from], ids[onto])
  run_until(edit world, tick_at(2, 0))
  expect world.boat.cargo.map(load => load.heap) == [Minerals { salt: bought }]
}

test "a tip makes room in a full yard, so the next stroke sells nothing" {
  var world = with_bare_yard()
  ids = List.filled_by(10, k => put_heap(edit world, Minerals { salt: 100_000 + k }))
  (coins, shipped) = (world.yard.coins, world.works.stock.shipped)
  emptied = ids[each(0, 4, 9)]
  _ = tip(edit world, emptied, ids[2])
  world.rake(16)
  expect world.yard.place_kept_for(:player) == emptied
  expect (world.yard.coins, world.works.stock.shipped) == (coins, shipped)
}

test "a salter's heap can't be tipped either way, and ends with just what that job raked" {
  var world = World(1)
  while not world.yard.is_growing(3) { world.advance(0.05) }
  var untouched = copy world
  while world.yard.is_growing(3) {
    expect tip(edit world, 0, 3) == :refused(:unfinished)
    expect tip(edit world, 3, 0) == :refused(:unfinished)
    world.advance(0.05)
    untouched.advance(0.05)
  }

  expect world.works == untouched.works
}

test "a promised heap can't be tipped either way, until the promise is taken back" {
  var world = World(1)
  _ = world.toggle_promise(2)
  (from, onto) = each((1, 2), (2, 1))
  expect tip(edit world, from, onto) == :refused(:promised)
  expect world.works == World(1).works and world.yard.promised == [2]
  _ = world.toggle_promise(2)
  expect tip(edit world, from, onto) is :makes(_)
}
