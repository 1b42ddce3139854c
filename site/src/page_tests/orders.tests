// Promising heaps, the list of orders, and the news of those that are filled.
import test_tabs { css, wait }
import ../rules/minerals { Minerals }
import ../saved
import ../testing/player { Player }
import ../testing/saves { before_orders }
import ../testing/worlds {
  deliver, leave_last_order, put_heap, put_promised, run_until, tick_at, with_bare_yard,
}
import ../world { World }

with test_tabs

// ## Promising

test "a heap is promised and taken back by a click, a tap or Space, and the crew stays on" {
  set_time_limit(15m)
  player = Player()
  player.tab.click("Pause")
  way = each("click", "tap", "space")
  if way == "space" {
    player.tab.focus(css("canvas"))
    player.steer_between((10.0, 4.5), (7.0, -1.5))
  }

  for (promised, note) in [(1, " Promised."), (0, "")] {
    match way {
      "click" => player.click_heap(2)
      "tap" => {
        player.touch(6.9, -2)
        player.tab.finger_up()
      }
      else => player.tab.press("space")
    }

    expect player.saved_world().yard.promised.count(id => id == 2) == promised
    expect player.tab.texts(css(".suits")) == ["It's 97.06% salt and suits the salt order.{note}"]
    expect player.tab.is_checked("Crew") and player.messages().is_empty()
  }
}

test "a heap that can't be promised is refused with the reason, and the crew stays on" {
  set_time_limit(15m)
  var full = World(1)
  for _ in 0..4 { _ = put_promised(edit full, Minerals { chalk: 1_000_000 }) }
  _ = put_heap(edit full, Minerals { salt: 700_001, bitter: 300_000 })
  player = Player.with_saved(saved.write(full, :steady))
  while player.saved_world().works.stock.heaps[8].weight() == 0 { wait(250ms) }
  player.tab.click("Pause")
  for (id, reason) in [
    (1, "That heap suits no order. It's 84.43% salt, and the salt order needs 96%."),
    (
      7,
      "That heap suits no order. It's 29.99% bitter salts, and the order for bitter salts needs 30%.",
    ),
    (2, "Only four heaps can be promised at once. Click one with a flag to take it back."),
    (8, "That heap is still being raked. You can promise it once it's finished."),
  ] {
    player.click_heap(id)
    expect player.messages() == [reason] and player.tab.is_checked("Crew")
    player.tab.click("Dismiss")
  }

  expect player.saved_world().yard.promised == [3, 4, 5, 6]
}

test "a pond of chalk is raked, named as suiting its order, promised and shipped" {
  set_time_limit(15m)
  player = Player.paused(World(1))
  player.tab.click("Rake")
  player.drag([(0.5, 0.5), (6.5, 0.5), (6.5, 1.5), (0.5, 1.5), (0.5, 2.5), (6.5, 2.5)])
  suited = "It's 100.00% chalk and suits the chalk order."
  expect player.messages().has("You raked 2,385 kg, 0.00% pure. Spoil, worth 0 coins. {suited}")

  player.tab.click("Tend")
  player.point_at(8.6, -1.75)
  expect player.tab.texts(css(".suits")) == [suited]
  expect player.heap_labels()[3] == "0.00%"
  player.click_heap(3)
  player.tab.press("f")
  wait(7750ms)
  expect player.tab.texts(css(".date, .coins")) == ["Day 1, 23:00", "200 coins"]
  expect player.heap_labels() == ["75.00%", "84.43%", "97.06%"]
  expect player.read_ledger()["Shipped"] == Minerals { chalk: 2_385_838 }
}

// ## The list

const at_first: List<Text> = [
  "The boat next calls on day 1 at 15:00.",
  "Salt, first order",
  "Due by the end of day 3",
  "3 t in heaps of 96% or more, within 2 days, for 200 coins.",
  "0 of 3 t delivered, and 0 t promised",
  "Chalk, first order",
  "Due by the end of day 3",
  "2 t in heaps of 90% or more, within 2 days, for 200 coins.",
  "0 of 2 t delivered, and 0 t promised",
  "Bitter salts, first order",
  "Due by the end of day 5",
  "2 t in heaps of 30% or more, within 4 days, for 400 coins.",
  "0 of 2 t delivered, and 0 t promised",
  "Filled: 0 of 9",
]

fn Player.run_until_paid(self) {
  before = @tab.texts(css(".coins"))
  @tab.click("Fast forward")
  while @tab.texts(css(".coins")) == before { wait(250ms) }
  @tab.click("Pause")
}

test "the list follows the first salt order until it's filled, through a reload and a new start" {
  set_time_limit(15m)
  player = Player()
  player.tab.click("Pause")
  expect player.read_orders() == at_first
  player.click_heap(2)
  player.reload()
  expect player.read_orders()[4] == "0 of 3 t delivered, and 3.839 t promised"

  player.run_until_paid()
  expect player.messages()
    == ["You filled the salt order on time, and earned 200 coins. The next is for 12 t at 97%."]
  for _ in 0..2 {
    expect player.tab.texts(css(".coins")) == ["583 coins"]
    expect player.read_orders()
      == [
        "The boat is taking heaps now, and next calls on day 3 at 15:00.",
        "Salt, second order",
        "Due by the end of day 7",
        "12 t in heaps of 97% or more, within 6 days, for 1,000 coins.",
        "0 of 12 t delivered, and 0 t promised",
      ]
        + at_first[5..13]
        + ["Filled: 1 of 9", "Salt, first order", "Day 1, on time, 200 coins"]
    player.reload()
  }

  player.click_heap(3)
  player.tab.click("Start again")
  player.tab.click("Yes, start again")
  expect player.read_orders() == at_first and player.saved_world().yard.promised.is_empty()
}

test "the list shows an order as late, and then as filled for half its reward" {
  set_time_limit(15m)
  var world = World(1)
  world.set_crew_working(false)
  run_until(edit world, tick_at(4, 22))
  player = Player.paused(world)
  player.click_heap(2)
  lines = player.read_orders()
  expect lines[..5] == [
    "The boat next calls on day 5 at 15:00.",
    "Salt, first order",
    "Late: it was due on day 3",
    "3 t in heaps of 96% or more, within 2 days, for 200 coins. It now pays 100 coins.",
    "0 of 3 t delivered, and 3.839 t promised",
  ]
  expect lines[10] == "Due by the end of day 5"

  player.run_until_paid()
  expect player.messages()
    == ["You filled the salt order late, and earned 100 coins. The next is for 12 t at 97%."]
  later = player.read_orders()
  expect player.tab.texts(css(".coins")) == ["483 coins"]
  expect (later[2], later[10]) == ("Due by the end of day 11", "Due by the end of day 5")
  expect later[13..] == ["Filled: 1 of 9", "Salt, first order", "Day 5, late, 100 coins"]
}

test "each order has its own deliveries and promises, and a wide window shows them at a glance" {
  set_time_limit(15m)
  var world = with_bare_yard()
  for pile in [Minerals { salt: 2_999_999 }, Minerals { bitter: 500_000 }] {
    deliver(edit world, pile)
  }

  for pile in [
    Minerals { chalk: 700_000 },
    Minerals { bitter: 40_000 },
    Minerals { chalk: 50_000 },
  ] {
    _ = put_promised(edit world, pile)
  }

  player = Player.paused(world, width: 1024, height: 500)
  expect player.tab.texts(css(".glance")) == [
    "Salt 2.999 of 3 t Due day 3",
    "Chalk 0 of 2 t Due day 3",
    "Bitter salts 0.5 of 2 t Due day 5",
  ]
  player.tab.press("o")
  expect player.tab.texts(css(".order-bar + p")) == [
    "2.999 of 3 t delivered, and 0 t promised",
    "0 of 2 t delivered, and 0.75 t promised",
    "0.5 of 2 t delivered, and 0.04 t promised",
  ]
}

test "a save from before orders opens with the first three, counted from its own day" {
  set_time_limit(15m)
  player = Player.with_saved(before_orders)
  expect player.tab.texts(css(".date, .coins")) == ["Day 6, 10:00", "2,307 coins"]
  expect player.tab.count(css(".heap-label")) == 6 and player.messages().is_empty()
  for _ in 0..2 {
    expect player.read_orders().filter(line => line.starts_with("Due"))
      == [8, 8, 10].map(day => "Due by the end of day {day}")
    player.reload()
  }
}

// ## The last order

// Eight orders are filled on day 5, which is late for two of them. The boat is about to load 4 t
// for the ninth.
fn before_last_heap(delivered: Int) -> Text {
  var nearly = with_bare_yard()
  run_until(edit nearly, tick_at(5, 15))
  leave_last_order(edit nearly, delivered)
  _ = put_promised(edit nearly, Minerals { salt: 3_900_000, chalk: 100_000 })
  saved.write(nearly, :steady)
}

test "the ninth order is celebrated once, play goes on, and a reload at once doesn't repeat it" {
  set_time_limit(15m)
  player = Player.with_saved(before_last_heap(6_000_000))
  player.tab.set_frame_rate(20)
  coins = player.saved_world().yard.coins
  while not player.tab.is_visible("Play on") { wait(50ms) }
  expect player.messages().sorted() == [
    "Hurrah! You filled all nine orders by day 5, and 7 of them on time. Play on",
    "You filled the salt order on time, and earned 3,000 coins. That was the last of its three.",
  ]
  expect player.tab.count(css(".confetti")) == 1
  expect player.saved_world().yard.coins == coins + 3400

  if each(true, false) { player.reload() } else { player.tab.click("Play on") }
  player.tab.set_frame_rate(4)
  wait(10s)
  expect player.messages().is_empty() and player.tab.count(css(".confetti")) == 0
  expect player.tab.texts(css(".date, .coins"))
    == ["Day 5, 21:00", "{(coins + 3400).with_commas()} coins"]
  expect player.read_orders()[1] == "Filled: 9 of 9"
}

test "a gram short of the ninth order, the heap is paid for and there's nothing to tell" {
  set_time_limit(15m)
  player = Player.with_saved(before_last_heap(5_999_999))
  coins = player.saved_world().yard.coins
  wait(3s)
  expect player.saved_world().yard.coins == coins + 400 and player.messages().is_empty()
  expect player.read_orders()[4] == "9.999 of 10 t delivered, and 0 t promised"
}

test "starting again ends the celebration" {
  set_time_limit(15m)
  player = Player.with_saved(before_last_heap(6_000_000))
  wait(3s)
  expect player.tab.is_visible("Play on")
  player.tab.press_in("Start again", "enter")
  player.tab.click("Yes, start again")
  expect not player.tab.is_visible("Play on") and player.tab.count(css(".confetti")) == 0
}

test "once all nine orders are filled, even pure salt suits none, and the list says so" {
  set_time_limit(15m)
  var world = with_bare_yard()
  leave_last_order(edit world, 10_000_000)
  id = put_heap(edit world, Minerals { salt: 1_000_000 })
  player = Player.paused(world, width: 1280, height: 720)
  player.click_heap(id)
  expect player.messages() == ["That heap suits no order. They've all been filled."]
  expect player.saved_world().yard.promised.is_empty()
  player.tab.click("Orders")
  expect player.tab.is_visible("There are none left to fill.")
  expect player.tab.is_visible("Filled: 9 of 9")
}
