import random
import shading { vec2 }
import ./hand { Hand, Tool }
import ./places
import ./rules/heap
import ./rules/land { south_from }
import ./rules/minerals { Mineral, Minerals }
import ./rules/orders { Orders }
import ./rules/stock { HeapId, heap_count }
import ./rules/weather { ticks_a_day, ticks_an_hour }
import ./scenery { Toss }
import ./testing/saves { add_to, before_orders }
import ./testing/worlds {
  deliver, desktop, leave_last_order, put_promised, run_until, tick_at, with_bare_yard,
}

fn reloaded(world: World) -> World { read(write(world, :paused)).0 }

test "works that are saved an hour before the storm go on just as the original does" {
  set_time_limit(3m)
  var world = World(1)
  world.advance(200.0)
  world.set_crew_working(false)
  run_until(edit world, 5 * ticks_a_day + 12 * ticks_an_hour - 1)

  // Water is running, and the moment falls between two ticks.
  for edge in [south_from(0, 4), south_from(7, 2)] { world.walls().open(edge) }
  world.advance(0.08)
  expect (world.works.day(), world.works.hour(), world.works.sky()) == (5, 12, :storm)

  var loaded = reloaded(world)
  coins = world.yard.coins
  while world.works.day() < 8 or world.works.hour() < 12 {
    world.advance(0.07)
    loaded.advance(0.07)
    expect loaded.works == world.works and loaded.yard.coins == world.yard.coins
  }

  expect loaded.boat == world.boat and world.yard.coins > coins
}

test "a heap that the boat has bought is paid for once, however often the works are reloaded" {
  set_time_limit(3m)
  var world = World(1)
  first = world.works.stock.heaps[0]
  while world.yard.coins == 0 { world.advance(0.05) }
  while not world.boat.is_leaving() {
    world = reloaded(world)
    expect world.boat.cargo[0].heap == first and not world.works.stock.heaps.has(first)
    expect world.yard.coins == world.boat.cargo.sum(load => heap.price(load.heap))
    expect world.works.stock.shipped.salt == world.boat.cargo.sum(load => load.heap.salt)
    world.advance(0.5)
  }
}

test "an unfinished stroke comes back as a finished heap, and the next stroke has its own" {
  var world = World(1), hand = Hand(desktop)
  crusts = world.works.stock.plots[16..18].map(plot => plot.crust)
  _ = hand.pick_up(:rake, edit world)
  hand.press(vec2(16.5, 0.5), edit world)

  var loaded = reloaded(world)
  expect world.yard.is_growing(3) and not loaded.yard.is_growing(3)
  loaded.rake(17)
  expect loaded.works.stock.heaps[3..5] == crusts
}

test "a salter who was part of the way through a pan rakes the rest into one new heap" {
  var world = World(1)
  pan = [16, 17, 18, 19, 36, 37, 38, 39, 56, 57, 58, 59]
  raked = each(1, 6, 11)
  while pan.count(id => world.yard.scenery.furrows[id] > 0) < raked { world.advance(0.05) }
  left = pan.filter(id => world.yard.scenery.furrows[id] == 0)

  // A second reload comes before the salter has got back to the pan.
  var loaded = reloaded(reloaded(world)), tosses = Map<Int, Toss>()
  for _ in 0..400 {
    loaded.advance(0.05)
    for toss in loaded.yard.scenery.tosses {
      if pan.has(toss.from) { tosses[toss.from] = toss }
    }
  }

  expect tosses.keys().sorted() == left
  expect Set.of(tosses.values().map(toss => toss.to)).size == 1
  expect loaded.works.stock.heaps[3] == world.works.stock.heaps[3]
}

test "whatever the player has done, the works can be saved and come back the same" (seed: Int) {
  set_time_limit(5m)
  var world = World(seed), hand = Hand(desktop), rng = random.new(seed)
  for _ in 0..30 {
    _ = hand.pick_up(Tool.all[rng.below(Tool.all.size)], edit world)
    hand.press(vec2(F32(rng.below(41)), F32(rng.below(23))) / 2, edit world)
    hand.move_to(vec2(F32(rng.below(41)), F32(rng.below(23))) / 2, edit world)
    if rng.below(2) == 0 { _ = hand.release(edit world) }
    world.set_crew_working(rng.below(8) > 0)
    world.advance(rng.float() * 3.0)

    loaded = reloaded(world)
    (before, after) = (world.kept(), loaded.kept())
    expect KeptWorld { ..after, crew: before.crew } == before

    // The crew may have been given new jobs as well.
    expect after.crew.is_working == before.crew.is_working
    expect before.crew.rakings.all(raking => after.crew.rakings.has(raking))
    expect land.edges.all(
      edge => (loaded.swings[edge.id()] == 1) == (loaded.works.walls.at(edge) is :open_gate(_))
    )
    world = loaded
  }
}

test "a gram more in any of the books is refused" {
  (within, name) = each(
    ("heaps", "salt"),
    ("plots", "water"),
    ("crust", "chalk"),
    ("shipped", "bitter"),
    ("from_sea", "salt"),
    ("to_sea", "water"),
    ("stock", "rained"),
  )
  expect read(add_to(write(World(1), :paused), within, name, 1)) fails Flaw.unbalanced
}

test "text that's cut off, or that no play could have left, can't be read" {
  text = write(World(1), :paused)
  for damaged in [
    "",
    text[..text.size / 2],
    add_to(text, "yard", "coins", -1),
    add_to(text, "works", "ticks", -321),
    add_to(text, "boat", "clock", 67),
    add_to(text, "world", "unspent", 1),
    text.replace(`"barriers":["wall"`, `"barriers":["nothing"`),
    text.replace(`"by_edge":[0`, `"by_edge":[9000000000000000000`),
    text.replace(`"by_age":[0`, `"by_age":[1`),
    text.replace(`"by_age":[0`, `"by_age":[0,0`),
    text.replace(`"rakings":[]`, `"rakings":[{"pan":[1],"left":[]}]`),
  ] {
    expect read(damaged) fails Flaw.unreadable
  }
}

test "a promised heap is counted and rewarded once, however often the works are reloaded" {
  set_time_limit(3m)
  var world = World(1)
  _ = world.toggle_promise(2)
  while not world.boat.is_leaving() {
    world = reloaded(world)
    is_loaded = not world.boat.cargo.is_empty()
    expect world.yard.is_promised(2) != is_loaded
    expect world.yard.orders.filled.size == if is_loaded { 1 } else { 0 }
    expect world.yard.coins
      == world.boat.cargo.sum(load => heap.price(load.heap)) + (if is_loaded { 200 } else { 0 })
    world.advance(0.5)
  }

  expect world.yard.orders.filled.map(it => it.order.delivered) == [3_839_329]
}

test "a save from before orders opens as it was, and its crew earns what it would have" {
  set_time_limit(10m)
  var world = read(before_orders).0
  expect before_orders.contains(json.encode(world.works))
  expect (world.works.ticks, world.yard.coins) == (tick_at(6, 10), 2307)
  expect [Mineral.salt, :chalk, :bitter].map(it => world.yard.orders.open_for(it)?.due)
    == [8 - 1, 8 - 1, 10 - 1]

  // These figures are that program's too.
  run_until(edit world, tick_at(36, 10))
  expect world.yard.coins == 17_761
  expect world.works.stock.shipped
    == Minerals { chalk: 10_275_636, salt: 196_270_181, bitter: 1_430_150 }
  expect reloaded(world).yard.orders == Orders(5)
}

test "orders and promises that no play could have left can't be read" {
  var world = with_bare_yard()
  for grams in [3_000_000, 500_000] { deliver(edit world, Minerals { salt: grams }) }
  for _ in 0..5 {
    id = put_promised(edit world, Minerals { chalk: 1000 })
    if id != 5 { _ = world.toggle_promise(id) }
  }

  text = write(world, :paused)
  expect read(text).0.yard.kept() == world.yard.kept()
  for damaged in [
    text.replace(`"promised":[5]`, `"promised":[5,5]`),
    text.replace(`"promised":[5]`, `"promised":[5,6,7,8,9]`),
    text.replace(`"promised":[5]`, `"promised":[0]`),
    text.replace("second_salt", "first_salt"),
    text.replace("second_salt", "third_salt"),
    add_to(text, "open", "delivered", 11_500_000),
    add_to(text, "open", "due", 1),
    add_to(text, "filled", "day", 1),
    add_to(text, "filled", "delivered", -1),
    add_to(text, "filled", "delivered", 9_000_000_000_000_000_000),
  ] {
    expect read(damaged) fails Flaw.unreadable
  }
}

test "works whose nine orders are filled come back with none open" {
  var world = with_bare_yard()
  leave_last_order(edit world, 10_000_000)
  expect world.yard.orders.filled.size == 9 and reloaded(world).yard.orders == world.yard.orders
}

test "with the crew at work, a player who promises all that suits is paid just what's owed" {
  set_time_limit(5m)
  var world = World(each(1, 2)), counted = 0
  while world.works.day() < 16 {
    for id in 0..heap_count {
      if not world.yard.is_promised(id) { _ = world.toggle_promise(id) }
    }

    (before, promised) = (copy world.works.stock.heaps, copy world.yard.promised)
    (coins, filled) = (world.yard.coins, world.yard.orders.filled.size)
    world.advance(0.05)

    // This goes by the heaps that left the yard.
    gone = List
      .filled_by(heap_count, id => HeapId(id))
      .filter(id => world.works.stock.heaps[id].weight() < before[id].weight())
    for id in promised {
      if gone.has(id) { counted += before[id].weight() }
      expect if gone.has(id) {
        world.boat.cargo.last()?.heap == before[id]
      } else {
        world.works.stock.heaps[id] == before[id]
      }
    }

    expect world.yard.coins - coins
      == gone.sum(id => heap.price(before[id]))
        + world.yard.orders.filled[filled..].sum(it => it.reward())
    if world.works.ticks % 500 == 0 { world = reloaded(world) }
  }

  orders = world.yard.orders
  expect orders.filled.size >= 2
  expect counted
    == orders.filled.sum(it => it.order.delivered) + (orders.open_for(:salt)?.delivered else 0)
}

test "with the crew at work, a player who tips all onto one heap loses no gram through reloads" {
  set_time_limit(5m)
  var world = World(1), hand = Hand(desktop), total = world.works.stock.heaps[0]
  while world.works.day() < 12 {
    world.advance(0.25)
    for id in 1..heap_count {
      pile = world.works.stock.heaps[id]
      is_ready = pile.weight() > 0 and not world.yard.is_growing(id)
      hand.press(places.of_heap(id), edit world)
      hand.move_to(places.of_heap(0), edit world)
      expect (hand.release(edit world) is some(:tried_tip(:makes(_)))) == is_ready
      if is_ready { (total, world) = (total.plus(pile), reloaded(world)) }
    }

    expect world.works.stock.heaps[0] == total
  }

  // The yard never had more heaps than are kept on show.
  expect total.weight() > 60_000_000
  expect world.yard.coins == 0 and world.works.stock.shipped == Minerals {}
}
