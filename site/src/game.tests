import shading { vec2 }
import test_tabs { css, wait }
import ./panels/help
import ./rules/minerals { Minerals }
import ./saved
import ./testing/player { Hue, Player }
import ./testing/worlds {
  leave_last_order, put_heap, put_promised, run_until, tick_at, with_bare_yard,
}
import ./yard

with test_tabs

test "P still pauses if it's held long enough to repeat" {
  set_time_limit(15m)
  player = Player()
  player.tab.key_down("p")
  player.tab.key_repeat("p")
  player.tab.key_up("p")
  expect player.tab.attribute("Pause", "aria-pressed") == "true"
}

test "the repeats of a shortcut that's held change nothing more" {
  set_time_limit(15m)
  player = Player()
  for command in help.commands {
    player.tab.key_down(command.keys)
    pressed_once = player.controls()
    player.tab.key_repeat(command.keys)
    player.tab.key_up(command.keys)
    expect (command.label, player.controls()) == (command.label, pressed_once)
    player.tab.press("escape")
  }
}

// The cursor starts at (10, 4.5).
test "a gate can be opened with only the keyboard" {
  set_time_limit(15m)
  player = Player()
  player.tab.press_in(css("canvas"), "left")
  player.steer("left", 9.5)
  player.tab.press("space")
  wait(1s)
  player.look()
  expect player.hue_at(0, 4.4) != :red and not player.tab.is_checked("Crew")
}

test "with each tool, the keyboard leaves the works and the card just as the mouse does" {
  set_time_limit(15m)
  var outcomes = List<(Text, List<Hue>)>()
  for is_by_keys in [false, true] {
    player = Player()
    player.tab.click("Pause")
    player.tab.focus(css("canvas"))
    var at = (10.0, 4.5), cards = ""

    // Each stroke is a tool, where it starts and where it ends.
    for (tool, from, to) in [
      ("r", (17.5, 4.5), (19.5, 4.5)),
      ("t", (20.0, 4.5), (20.0, 4.5)),
      ("w", (14.0, 8.0), (14.0, 11.0)),
      ("g", (14.0, 9.5), (14.0, 9.5)),
      ("d", (12.0, 1.5), (12.0, 1.5)),
      ("t", (8.5, -1.5), (8.5, -1.5)),
    ] {
      player.tab.press(tool)
      if is_by_keys {
        player.steer_between(at, from)
        player.tab.key_down("space")
        player.steer_between(from, to)
        player.tab.key_up("space")
      } else {
        player.drag([from, to].map(((x, y)) => (F32(x), F32(y))))
      }

      at = to
      if tool == "r" or to.1 < 0.0 { cards.add(player.tab.texts(css(".inspector")).join("")) }
      wait(6s)  // A toast may lie over the next place.
    }

    player.look()
    hues = [(20, 4.4), (14, 9.4), (12, 1.5)].map(((x, y)) => player.hue_at(F32(x), F32(y)))
    expect hues[0] != :red and hues[1] == :red and hues[2] != :brown and cards.contains("pure")
    outcomes.push((cards + player.tab.texts(css(".heap-label, .hint")).join(" "), hues))
    player.tab.close()
  }

  expect outcomes[1] == outcomes[0]
}

test "keys zoom in, and the view follows the cursor, which goes the way that the window shows" {
  set_time_limit(15m)
  player = Player(width: 360, height: 640)
  player.tab.press_in(css("canvas"), "down")
  expect player.distance_to(css(".cursor"), 10.5, 4.5) < 0.1

  for _ in 0..10 { player.tab.press("+") }
  player.steer("up", 9.0)
  player.steer("left", 3.0)
  player.look()
  cross = player.tab.bounding_box(css(".cursor"))
  expect 0.0 < cross.x < 360.0 and 0.0 < cross.y < 640.0

  // Unzoomed, these pixels show a green pond and a yellow one.
  expect player.hue_at(9, 2) == :blue and player.hue_at(14, 2) == :blue

  player.tab.press("0")
  expect player.distance_to(css(".cursor"), 1.5, 1.5) < 0.1
}

test "a heap is promised and taken back by a click, a tap or Space, and the crew stays on" {
  set_time_limit(15m)
  player = Player()
  player.tab.click("Pause")
  way = each("click", "tap", "space")
  if way == "space" {
    player.tab.focus(css("canvas"))
    player.steer_between((10.0, 4.5), (7.0, -1.5))
  }

  for (promised, note) in [(1, " Promised."), (0, "")] {
    match way {
      "click" => player.click_heap(2)
      "tap" => {
        player.touch(6.9, -2)
        player.tab.finger_up()
      }
      else => player.tab.press("space")
    }

    expect player.saved_world().yard.promised.count(id => id == 2) == promised
    expect player.tab.texts(css(".suits")) == ["It's 97.06% salt and suits the salt order.{note}"]
    expect player.tab.is_checked("Crew") and player.messages().is_empty()
  }
}

test "a heap that can't be promised is refused with the reason, and the crew stays on" {
  set_time_limit(15m)
  var full = World(1)
  for _ in 0..4 { _ = put_promised(edit full, Minerals { chalk: 1_000_000 }) }
  _ = put_heap(edit full, Minerals { salt: 700_001, bitter: 300_000 })
  player = Player.with_saved(saved.write(full, :steady))
  while player.saved_world().works.stock.heaps[8].weight() == 0 { wait(250ms) }
  player.tab.click("Pause")
  for (id, reason) in [
    (1, "That heap suits no order. It's 84.43% salt, and the salt order needs 96%."),
    (
      7,
      "That heap suits no order. It's 29.99% bitter salts, and the order for bitter salts needs 30%.",
    ),
    (2, "Only four heaps can be promised at once. Click one with a flag to take it back."),
    (8, "That heap is still being raked. You can promise it once it's finished."),
  ] {
    player.click_heap(id)
    expect player.messages() == [reason] and player.tab.is_checked("Crew")
    player.tab.click("Dismiss")
  }

  expect player.saved_world().yard.promised == [3, 4, 5, 6]
}

test "a pond of chalk is raked, named as suiting its order, promised and shipped" {
  set_time_limit(15m)
  player = Player.paused(World(1))
  player.tab.click("Rake")
  player.drag([(0.5, 0.5), (6.5, 0.5), (6.5, 1.5), (0.5, 1.5), (0.5, 2.5), (6.5, 2.5)])
  suited = "It's 100.00% chalk and suits the chalk order."
  expect player.messages().has("You raked 2,385 kg, 0.00% pure. Spoil, worth 0 coins. {suited}")

  player.tab.click("Tend")
  player.point_at(8.6, -1.75)
  expect player.tab.texts(css(".suits")) == [suited]
  expect player.heap_labels()[3] == "0.00%"
  player.click_heap(3)
  player.tab.press("f")
  wait(7750ms)
  expect player.tab.texts(css(".date, .coins")) == ["Day 1, 23:00", "200 coins"]
  expect player.heap_labels() == ["75.00%", "84.43%", "97.06%"]
  expect player.read_ledger()["Shipped"] == Minerals { chalk: 2_385_838 }
}

// Eight orders are filled on day 5, which is late for two of them. The boat is about to load 4 t
// for the ninth.
fn before_last_heap(delivered: Int) -> Text {
  var nearly = with_bare_yard()
  run_until(edit nearly, tick_at(5, 15))
  leave_last_order(edit nearly, delivered)
  _ = put_promised(edit nearly, Minerals { salt: 3_900_000, chalk: 100_000 })
  saved.write(nearly, :steady)
}

test "the ninth order is celebrated once, play goes on, and a reload at once doesn't repeat it" {
  set_time_limit(15m)
  player = Player.with_saved(before_last_heap(6_000_000))
  player.tab.set_frame_rate(20)
  coins = player.saved_world().yard.coins
  while not player.tab.is_visible("Play on") { wait(50ms) }
  expect player.messages().sorted() == [
    "Hurrah! You filled all nine orders by day 5, and 7 of them on time. Play on",
    "You filled the salt order on time, and earned 3,000 coins. That was the last of its three.",
  ]
  expect player.tab.count(css(".confetti")) == 1
  expect player.saved_world().yard.coins == coins + 3400

  if each(true, false) { player.reload() } else { player.tab.click("Play on") }
  player.tab.set_frame_rate(4)
  wait(10s)
  expect player.messages().is_empty() and player.tab.count(css(".confetti")) == 0
  expect player.tab.texts(css(".date, .coins"))
    == ["Day 5, 21:00", "{(coins + 3400).with_commas()} coins"]
  expect player.read_orders()[1] == "Filled: 9 of 9"
}

test "a gram short of the ninth order, the heap is paid for and there's nothing to tell" {
  set_time_limit(15m)
  player = Player.with_saved(before_last_heap(5_999_999))
  coins = player.saved_world().yard.coins
  wait(3s)
  expect player.saved_world().yard.coins == coins + 400 and player.messages().is_empty()
  expect player.read_orders()[4] == "9.999 of 10 t delivered, and 0 t promised"
}

test "starting again ends the celebration" {
  set_time_limit(15m)
  player = Player.with_saved(before_last_heap(6_000_000))
  wait(3s)
  expect player.tab.is_visible("Play on")
  player.tab.press_in("Start again", "enter")
  player.tab.click("Yes, start again")
  expect not player.tab.is_visible("Play on") and player.tab.count(css(".confetti")) == 0
}

// The three first heaps, all in one.
const all_three = Minerals { chalk: 1_121_462, salt: 10_278_667, bitter: 780_000 }

test "one heap is dragged onto another, the crew stays on, and a reload at once keeps the tip" {
  set_time_limit(15m)
  player = Player()
  player.hold_heap(1, 2)
  wait(1s)
  outcome = "Together they make 6,980 kg, 91.38% pure. Kitchen salt, worth 349 coins."
  expect player.tab.texts(css(".inspector > *")) == ["Let go to tip", outcome]
  expect player.heap_labels() == ["75.00%", "84.43%", "97.06%"]
  expect player.saved_world().works.stock.heaps == World(1).works.stock.heaps

  player.tab.pointer_up()
  expect player.messages() == [outcome]
  expect player.tab.texts(css(".inspector h2, .verdict, .suits"))
    == ["Kitchen salt", "91.38% pure, worth 349 coins."]
  for _ in 0..2 {
    expect player.tab.texts(css(".heap-label, .coins")) == ["75.00%", "91.38%", "0 coins"]
    expect player.saved_world().works.stock.heaps[1..3]
      == [Minerals {}, Minerals { chalk: 601_462, salt: 6_378_667 }]
    expect player.tab.is_checked("Crew")
    player.reload()
  }

  player.tip(2, 0)
  expect player.messages()
    == ["Together they make 12,180 kg, 84.38% pure. Gray salt, worth 243 coins."]
  expect player.heap_labels() == ["84.38%"]
  expect player.saved_world().works.stock.heaps[0] == all_three
}

test "two ponds of chalk are raked, tipped together, named as suiting their order and shipped" {
  set_time_limit(15m)
  player = Player.paused(World(1))
  player.tab.click("Rake")
  player.drag([(0.5, 3.5), (7.5, 3.5), (7.5, 4.5), (0.5, 4.5), (0.5, 5.5), (7.5, 5.5)])
  player.drag([(0.5, 6.5), (5.5, 6.5), (5.5, 7.5), (0.5, 7.5)])
  player.tab.click("Tend")
  player.tip(4, 3)
  expect player.messages().has(
    "Together they make 2,547 kg, 0.00% pure. Spoil, worth 0 coins. It's 100.00% chalk and suits the chalk order."
  )

  player.click_heap(3)
  player.tab.press("f")
  wait(7750ms)
  expect player.tab.texts(css(".date, .coins")) == ["Day 1, 23:00", "200 coins"]
  expect player.saved_world().boat.cargo.map(load => load.heap) == [Minerals { chalk: 2_547_948 }]
}

test "a tip that can't be made is refused with the reason, and the crew stays on" {
  set_time_limit(15m)
  player = Player()
  while player.tab.count(css(".heap-label")) == 3 { wait(250ms) }
  player.tab.click("Pause")
  player.click_heap(2)
  before = player.saved_world().kept()
  for (other, reason) in [
    (3, "One of those heaps is still being raked. You can tip once it's finished."),
    (2, "A promised heap has to stay as it is. Click it to take the promise back first."),
  ] {
    for (from, onto) in [(0, other), (other, 0)] {
      player.hold_heap(from, onto)
      expect player.tab.texts(css(".inspector > *")) == ["Can't tip", reason]
      player.tab.pointer_up()
      expect player.messages() == [reason] and player.saved_world().kept() == before
      wait(6s)
    }
  }

  player.tab.click("Fast forward")
  player.hold_heap(0, 1)
  while player.heap_labels().has("75.00%") { wait(250ms) }
  player.tab.pointer_up()
  expect player.messages()
    .has("The heap that you picked up has been sold, so there's nothing to tip.")
  expect player.heap_labels().has("84.43%") and player.tab.is_checked("Crew")
}

// A pixel of the heap that has this label, however the view has been zoomed or moved.
fn Player.find_heap(self, label: Str) -> (F64, F64) {
  box = @tab.bounding_box(css(".heap-label", text: label))
  (box.x + box.width / 2.0, box.y - 6.0)
}

test "the keyboard tips heaps as the mouse does" {
  set_time_limit(15m)
  player = Player.paused(World(1))
  player.tab.focus(css("canvas"))
  player.steer_between((10.0, 4.5), (5.5, -1.5))
  for (key, plots) in [("right", 1.5), ("left", 3.5)] {
    player.tab.key_down("space")
    player.steer(key, plots)
    expect player.tab.is_visible("Let go to tip")
    player.tab.key_up("space")
  }

  expect player.heap_labels() == ["84.38%"] and player.tab.is_checked("Crew")
  expect player.saved_world().works.stock.heaps[0] == all_three
}

test "a finger tips heaps on a phone held upright" {
  set_time_limit(15m)
  player = Player.with_saved(none, width: 360, height: 640)
  for (from, onto) in [(5.3, 6.9), (6.9, 3.6)] {
    player.touch(F32(from), -1.75)
    player.slide_to(F32(onto), -1.75)
    player.tab.finger_up()
  }

  expect player.heap_labels() == ["84.38%"] and player.tab.is_checked("Crew")
  expect player.saved_world().works.stock.heaps[0] == all_three
}

test "zoomed in, a drag from a heap carries it, and a drag from an empty place moves the view" {
  set_time_limit(15m)
  is_by_finger = each(false, true)
  player = Player.paused(World(1))
  player.spread_fingers(5.3, -1.75)
  [first, second, third] = ["75.00%", "84.43%", "97.06%"].map(label => player.find_heap(label))
    else panic("There are three heaps.")
  expect third.0 - first.0 > 300.0
  player.drag_pixels(second, third, is_by_finger)
  player.drag_pixels(third, first, is_by_finger)
  expect player.saved_world().works.stock.heaps[0] == all_three
  expect player.find_heap("84.38%") == first

  player.drag_pixels(second, (second.0 + 50.0, second.1), is_by_finger)
  expect (player.find_heap("84.38%").0 - first.0 - 50.0).abs() < 1.0
}

test "a click that trembles from the edge of one heap onto the next is a click on the first" {
  set_time_limit(15m)
  player = Player.paused(World(1))
  edge = player.view.pixel_of(yard.place_of(1) + vec2(0.81, 0)).to_f64()
  for (side, grade) in [(-1.0, "Gray salt"), (1.0, "Flower of salt")] {
    player.tab.point_at(css("canvas"), edge.x + side, edge.y)
    expect player.tab.texts(css(".inspector h2")) == [grade]
  }

  for (is_by_finger, promised) in [(false, 1), (true, 0)] {
    player.drag_pixels((edge.x + 1.0, edge.y), (edge.x - 1.0, edge.y), is_by_finger)
    expect player.tab.count(css(".heap-label")) == 3
    expect player.saved_world().yard.promised.count(id => id == 2) == promised
  }
}

test "Space only shows a cursor that's hidden, and uses no tool" {
  set_time_limit(15m)
  player = Player()
  player.tab.press("r")
  player.tab.press_in(css("canvas"), "space")
  expect player.tab.is_visible(css(".cursor")) and player.tab.count(css(".heap-label")) == 3
}
