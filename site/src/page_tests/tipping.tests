// Tipping one heap onto another.
import test_tabs { css, wait }
import ../rules/minerals { Minerals }
import ../testing/player { Player }
import ../world { World }

with test_tabs

// The three first heaps, all in one.
const all_three = Minerals { chalk: 1_121_462, salt: 10_278_667, bitter: 780_000 }

test "one heap is dragged onto another, the crew stays on, and a reload at once keeps the tip" {
  set_time_limit(15m)
  player = Player()
  player.hold_heap(1, 2)
  wait(1s)
  outcome = "Together they make 6,980 kg, 91.38% pure. Kitchen salt, worth 349 coins."
  expect player.tab.texts(css(".inspector > *")) == ["Let go to tip", outcome]
  expect player.heap_labels() == ["75.00%", "84.43%", "97.06%"]
  expect player.saved_world().works.stock.heaps == World(1).works.stock.heaps

  player.tab.pointer_up()
  expect player.messages() == [outcome]
  expect player.tab.texts(css(".inspector h2, .verdict, .suits"))
    == ["Kitchen salt", "91.38% pure, worth 349 coins."]
  for _ in 0..2 {
    expect player.tab.texts(css(".heap-label, .coins")) == ["75.00%", "91.38%", "0 coins"]
    expect player.saved_world().works.stock.heaps[1..3]
      == [Minerals {}, Minerals { chalk: 601_462, salt: 6_378_667 }]
    expect player.tab.is_checked("Crew")
    player.reload()
  }

  player.tip(2, 0)
  expect player.messages()
    == ["Together they make 12,180 kg, 84.38% pure. Gray salt, worth 243 coins."]
  expect player.heap_labels() == ["84.38%"]
  expect player.saved_world().works.stock.heaps[0] == all_three
}

test "two ponds of chalk are raked, tipped together, named as suiting their order and shipped" {
  set_time_limit(15m)
  player = Player.paused(World(1))
  player.tab.click("Rake")
  player.drag([(0.5, 3.5), (7.5, 3.5), (7.5, 4.5), (0.5, 4.5), (0.5, 5.5), (7.5, 5.5)])
  player.drag([(0.5, 6.5), (5.5, 6.5), (5.5, 7.5), (0.5, 7.5)])
  player.tab.click("Tend")
  player.tip(4, 3)
  expect player.messages().has(
    "Together they make 2,547 kg, 0.00% pure. Spoil, worth 0 coins. It's 100.00% chalk and suits the chalk order."
  )

  player.click_heap(3)
  player.tab.press("f")
  wait(7750ms)
  expect player.tab.texts(css(".date, .coins")) == ["Day 1, 23:00", "200 coins"]
  expect player.saved_world().boat.cargo.map(load => load.heap) == [Minerals { chalk: 2_547_948 }]
}

test "a tip that can't be made is refused with the reason, and the crew stays on" {
  set_time_limit(15m)
  player = Player()
  while player.tab.count(css(".heap-label")) == 3 { wait(250ms) }
  player.tab.click("Pause")
  player.click_heap(2)
  before = player.saved_world().kept()
  for (other, reason) in [
    (3, "One of those heaps is still being raked. You can tip once it's finished."),
    (2, "A promised heap has to stay as it is. Click it to take the promise back first."),
  ] {
    for (from, onto) in [(0, other), (other, 0)] {
      player.hold_heap(from, onto)
      expect player.tab.texts(css(".inspector > *")) == ["Can't tip", reason]
      player.tab.pointer_up()
      expect player.messages() == [reason] and player.saved_world().kept() == before
      wait(6s)
    }
  }

  player.tab.click("Fast forward")
  player.hold_heap(0, 1)
  while player.heap_labels().has("75.00%") { wait(250ms) }
  player.tab.pointer_up()
  expect player.messages()
    .has("The heap that you picked up has been sold, so there's nothing to tip.")
  expect player.heap_labels().has("84.43%") and player.tab.is_checked("Crew")
}

test "a heap that's carried over the toolbar and back is still tipped" {
  set_time_limit(15m)
  player = Player.paused(World(1), width: 1280, height: 720)
  player.point_at_heap(1)
  player.tab.pointer_down()
  rake = player.tab.bounding_box("Rake")
  player.tab.point_at(css("canvas"), rake.x + rake.width / 2.0, rake.y + rake.height / 2.0)
  player.point_at_heap(2)
  expect player.tab.is_visible("Let go to tip")
  player.tab.pointer_up()
  expect player.heap_labels() == ["75.00%", "91.38%"]
}

// A pixel of the heap that has this label, however the view has been zoomed or moved.
fn Player.find_heap(self, label: Str) -> (F64, F64) {
  box = @tab.bounding_box(css(".heap-label", text: label))
  (box.x + box.width / 2.0, box.y - 6.0)
}

test "the keyboard tips heaps as the mouse does" {
  set_time_limit(15m)
  player = Player.paused(World(1))
  player.tab.focus(css("canvas"))
  player.steer_between((10.0, 4.5), (5.5, -1.5))
  for (key, plots) in [("right", 1.5), ("left", 3.5)] {
    player.tab.key_down("space")
    player.steer(key, plots)
    expect player.tab.is_visible("Let go to tip")
    player.tab.key_up("space")
  }

  expect player.heap_labels() == ["84.38%"] and player.tab.is_checked("Crew")
  expect player.saved_world().works.stock.heaps[0] == all_three
}

test "a finger tips heaps in an upright phone's window" {
  set_time_limit(15m)
  player = Player.with_saved(none, width: 360, height: 640, has_touch: each(true, false))
  for (from, onto) in [(5.3, 6.9), (6.9, 3.6)] {
    player.touch(F32(from), -1.75)
    player.slide_to(F32(onto), -1.75)
    player.tab.finger_up()
  }

  expect player.heap_labels() == ["84.38%"] and player.tab.is_checked("Crew")
  expect player.saved_world().works.stock.heaps[0] == all_three
}

test "zoomed in, a drag from a heap carries it, and a drag from an empty place moves the view" {
  set_time_limit(15m)
  is_by_finger = each(false, true)
  player = Player.paused(World(1))
  player.spread_fingers(5.3, -1.75)
  [first, second, third] = ["75.00%", "84.43%", "97.06%"].map(label => player.find_heap(label))
    else panic("There are three heaps.")
  expect third.0 - first.0 > 300.0
  player.drag_pixels(second, third, is_by_finger)
  player.drag_pixels(third, first, is_by_finger)
  expect player.saved_world().works.stock.heaps[0] == all_three
  expect player.find_heap("84.38%") == first

  player.drag_pixels(second, (second.0 + 50.0, second.1), is_by_finger)
  expect (player.find_heap("84.38%").0 - first.0 - 50.0).abs() < 1.0
}
