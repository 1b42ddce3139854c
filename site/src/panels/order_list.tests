import test_tabs { css, wait }
import ../rules/minerals { Minerals }
import ../testing/player { Player }
import ../testing/saves { before_orders }
import ../testing/worlds { deliver, put_promised, run_until, tick_at, with_bare_yard }
import ../world { World }

with test_tabs

const at_first: List<Text> = [
  "The boat next calls on day 1 at 15:00.",
  "Salt, first order",
  "Due by the end of day 3",
  "3 t in heaps of 96% or more, within 2 days, for 200 coins.",
  "0 of 3 t delivered, and 0 t promised",
  "Chalk, first order",
  "Due by the end of day 3",
  "2 t in heaps of 90% or more, within 2 days, for 200 coins.",
  "0 of 2 t delivered, and 0 t promised",
  "Bitter salts, first order",
  "Due by the end of day 5",
  "2 t in heaps of 30% or more, within 4 days, for 400 coins.",
  "0 of 2 t delivered, and 0 t promised",
  "Filled: 0 of 9",
]

fn Player.run_until_paid(self) {
  before = @tab.texts(css(".coins"))
  @tab.click("Fast forward")
  while @tab.texts(css(".coins")) == before { wait(250ms) }
  @tab.click("Pause")
}

test "the list follows the first salt order until it's filled, through a reload and a new start" {
  set_time_limit(15m)
  player = Player()
  player.tab.click("Pause")
  expect player.read_orders() == at_first
  player.click_heap(2)
  player.reload()
  expect player.read_orders()[4] == "0 of 3 t delivered, and 3.839 t promised"

  player.run_until_paid()
  expect player.messages()
    == ["You filled the salt order on time, and earned 200 coins. The next is for 12 t at 97%."]
  for _ in 0..2 {
    expect player.tab.texts(css(".coins")) == ["583 coins"]
    expect player.read_orders()
      == [
        "The boat is taking heaps now, and next calls on day 3 at 15:00.",
        "Salt, second order",
        "Due by the end of day 7",
        "12 t in heaps of 97% or more, within 6 days, for 1,000 coins.",
        "0 of 12 t delivered, and 0 t promised",
      ]
        + at_first[5..13]
        + ["Filled: 1 of 9", "Salt, first order", "Day 1, on time, 200 coins"]
    player.reload()
  }

  player.click_heap(3)
  player.tab.click("Start again")
  player.tab.click("Yes, start again")
  expect player.read_orders() == at_first and player.saved_world().yard.promised.is_empty()
}

test "the list shows an order as late, and then as filled for half its reward" {
  set_time_limit(15m)
  var world = World(1)
  world.set_crew_working(false)
  run_until(edit world, tick_at(4, 22))
  player = Player.paused(world)
  player.click_heap(2)
  lines = player.read_orders()
  expect lines[..5] == [
    "The boat next calls on day 5 at 15:00.",
    "Salt, first order",
    "Late: it was due on day 3",
    "3 t in heaps of 96% or more, within 2 days, for 200 coins. It now pays 100 coins.",
    "0 of 3 t delivered, and 3.839 t promised",
  ]
  expect lines[10] == "Due by the end of day 5"

  player.run_until_paid()
  expect player.messages()
    == ["You filled the salt order late, and earned 100 coins. The next is for 12 t at 97%."]
  later = player.read_orders()
  expect player.tab.texts(css(".coins")) == ["483 coins"]
  expect (later[2], later[10]) == ("Due by the end of day 11", "Due by the end of day 5")
  expect later[13..] == ["Filled: 1 of 9", "Salt, first order", "Day 5, late, 100 coins"]
}

test "each order has its own deliveries and promises, and a wide window shows them at a glance" {
  set_time_limit(15m)
  var world = with_bare_yard()
  for pile in [Minerals { salt: 2_999_999 }, Minerals { bitter: 500_000 }] {
    deliver(edit world, pile)
  }

  for pile in [
    Minerals { chalk: 700_000 },
    Minerals { bitter: 40_000 },
    Minerals { chalk: 50_000 },
  ] {
    _ = put_promised(edit world, pile)
  }

  player = Player.paused(world, width: 1024, height: 500)
  expect player.tab.texts(css(".glance")) == [
    "Salt 2.999 of 3 t Due day 3",
    "Chalk 0 of 2 t Due day 3",
    "Bitter salts 0.5 of 2 t Due day 5",
  ]
  player.tab.press("o")
  expect player.tab.texts(css(".order-bar + p")) == [
    "2.999 of 3 t delivered, and 0 t promised",
    "0 of 2 t delivered, and 0.75 t promised",
    "0.5 of 2 t delivered, and 0.04 t promised",
  ]
}

test "a save from before orders opens with the first three, counted from its own day" {
  set_time_limit(15m)
  player = Player.with_saved(before_orders)
  expect player.tab.texts(css(".date, .coins")) == ["Day 6, 10:00", "2,307 coins"]
  expect player.tab.count(css(".heap-label")) == 6 and player.messages().is_empty()
  for _ in 0..2 {
    expect player.read_orders().filter(line => line.starts_with("Due"))
      == [8, 8, 10].map(day => "Due by the end of day {day}")
    player.reload()
  }
}
