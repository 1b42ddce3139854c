// What the mouse and fingers are taken to be on, and what else may happen in the middle of a drag.
import shading { Vec2, vec2 }
import test_tabs { css, wait }
import ./hand { Tool }
import ./rules/land
import ./rules/minerals { Minerals }
import ./saved
import ./testing/player { Player }
import ./testing/worlds { Change, drag, put_heap, with_bare_yard }
import ./world { World }
import ./yard

with test_tabs

// The second finger lands on something that lies over the picture, and not on the picture itself.
fn Player.touch_over(self, target: Str) { @tab.finger_down(target, 20.0, 20.0, finger: 2) }

fn Player.slide_away(self, target: Str) { @tab.finger_move(target, 70.0, 20.0, finger: 2) }

test "a pinch with one finger on a message tips nothing, and a drag then tips as usual" {
  set_time_limit(15m)
  player = Player.paused(World(1), width: 390, height: 844, has_touch: true)
  player.tip_by_finger(1, 2)
  wait(250ms)
  for (lands_first, lifts_first) in [(1, 1), (1, 2), (2, 1), (2, 2)] {
    if lands_first == 2 { player.touch_over(css(".toast")) }
    player.touch(3.6, -1.75)
    if lands_first == 1 { player.touch_over(css(".toast")) }
    player.slide_to(6.9, -1.75)
    player.slide_away(css(".toast"))
    for finger in [lifts_first, 3 - lifts_first] { player.tab.finger_up(finger: finger) }
    expect player.grams_in_heaps() == [5_200_000, 6_980_129]
    expect player.heap_labels() == ["75.00%", "91.38%"]
  }

  player.tip_by_finger(0, 2)
  expect player.grams_in_heaps() == [12_180_129]
}

test "a pinch with one finger on the toolbar neither digs nor rakes" {
  set_time_limit(15m)
  player = Player.paused(World(1), width: 390, height: 844, has_touch: true)
  for (tool, from, to) in [("Dig", (19.5, 2.9), (12.0, 2.9)), ("Rake", (19.5, 1.5), (16.5, 1.5))] {
    player.tab.tap(tool)
    player.touch(F32(from.0), F32(from.1))
    player.touch_over("Wall")
    player.slide_to(F32(to.0), F32(to.1))
    player.tab.finger_move("Wall", 20.0, 80.0, finger: 2)
    for finger in 1..=2 { player.tab.finger_up(finger: finger) }
    expect player.saved_world().works == World(1).works and player.tab.is_checked("Crew")
  }
}

type Landing = second | first | first_and_slides

test "with another finger on a message or a bar, no stroke changes the works, as it does alone" {
  set_time_limit(15m)

  // The message about a save that can't be read stays up.
  player = Player.with_saved("unreadable", width: 390, height: 844, has_touch: true)
  player.tab.click("Pause")
  for number, change in Change.all {
    player.tab.tap(change.tool.label)
    before = player.saved_text()
    for landing in Landing.all {
      turn = number + Int(landing)
      other = css([".toast[data-kind=warning]", ".crew", ".forecast"][turn % 3])
      if landing != :second { player.touch_over(other) }
      if landing == :first_and_slides { player.slide_away(other) }
      player.touch(change.from.x, change.from.y)
      if landing == :second { player.touch_over(other) }

      // Either the other finger lifts before this one moves, or it's the last to lift.
      if turn % 2 == 0 { player.tab.finger_up(finger: 2) }
      player.slide_to(change.to.x, change.to.y)
      player.tab.finger_up()
      if turn % 2 == 1 { player.tab.finger_up(finger: 2) }
      expect (change, landing, player.saved_text() == before) == (change, landing, true)
    }

    player.touch(change.from.x, change.from.y)
    player.slide_to(change.to.x, change.to.y)
    player.tab.finger_up()
    expect (change, player.saved_text() == before) == (change, false)
    wait(6s)
  }
}

test "a finger that slides from the peak of a large heap down its side is on that heap throughout" {
  set_time_limit(15m)
  var player = Player.paused(World(1), width: 390, height: 844, has_touch: true)
  player.tip_by_finger(0, 2)
  wait(6s)
  player.zoom_in_on(2, "84.37%")

  // Zoomed in, this heap is 96 pixels tall.
  foot = player.view.pixel_of(yard.place_of(2)).to_f64()
  (x, peak) = (foot.x, foot.y - 91.0)
  player.look()
  expect [peak, peak - 10.0].map(y => player.tab.color_at(css("canvas"), x, y).b > 130)
    == [true, false]
  player.tab.finger_down(css("canvas"), x, peak)
  expect player.heap_on_card() == "84.37%"
  player.tab.finger_move(css("canvas"), x, peak + 50.0)
  player.tab.finger_up()
  expect player.grams_in_heaps() == [3_140_800, 9_039_329]
}

test "on a small phone, a touch anywhere on a heap's label shows that heap's card" {
  set_time_limit(15m)
  player = Player.paused(World(1), width: 360, height: 640, has_touch: true)
  for purity in ["75.00%", "84.43%", "97.06%"] {
    box = player.tab.bounding_box(css(".heap-label", text: purity))
    for (across, down) in [(0.03, 0.05), (0.97, 0.05), (0.5, 0.95), (0.03, 0.95), (0.97, 0.95)] {
      player.tab.finger_down(css("canvas"), box.x + box.width * across, box.y + box.height * down)
      expect (across, down, player.heap_on_card()) == (across, down, some(purity))
      player.tab.cancel_touch()
    }
  }
}

// Great heaps beside great and small ones: the tonnes in each, and how many plots tall it's drawn.
const mixed_heaps = [
  (9, 0.95), (1, 0.52), (27, 0.95), (9, 0.95), (1, 0.52), (1, 0.52), (9, 0.95), (3, 0.7), (9, 0.95),
  (9, 0.95),
]

// The first is 99% salt, the next 98%, and so on.
fn with_mixed_heaps() -> Text {
  var world = with_bare_yard()
  for id, (tonnes, _) in mixed_heaps {
    pile = Minerals { salt: tonnes * 10_000 * (99 - id), chalk: tonnes * 10_000 * (1 + id) }
    if put_heap(edit world, pile) != id { panic("The places are used in turn.") }
  }

  saved.write(world, :paused)
}

test "in any window and at any zoom, the card is that of the label or the heap that's seen there" {
  set_time_limit(15m)
  var player = Player.with_saved(with_mixed_heaps())
  for (width, height, is_zoomed) in [
    (320, 568, false), (390, 844, true), (568, 320, false), (1280, 720, false), (844, 390, true),
  ] {
    player.resize(width, height)
    if is_zoomed { player.zoom_in_on(2, "97.00%") }
    labels = player.tab.bounding_boxes(css(".heap-label"))
    bars = player.tab.bounding_boxes(css(".almanac, .toolbar"))
    var tried = 0
    for id, (_, radius) in mixed_heaps {
      (foot, box) = (player.view.pixel_of(yard.place_of(id)).to_f64(), labels[id])
      size = radius * F64(player.view.scale)
      on_heap = [(0.0, -0.9), (-0.7, -0.1), (0.7, -0.1), (0.0, 0.35)].map(
        ((x, y)) => (foot.x + x * size, foot.y + y * size)
      )
      on_label = [(box.x + 1.0, box.y + 1.0), (box.x + box.width - 1.0, box.y + box.height - 1.0)]
      for (x, y) in on_heap + on_label {
        if not (0.0 < x < F64(width) and bars[0].y + bars[0].height < y < bars[1].y) { continue }

        // A label lies over any heap.
        seen = labels.find_where(it => 0.0 <= x - it.x <= it.width and 0.0 <= y - it.y <= it.height)
          else id
        player.tab.point_at(css("canvas"), x, y)
        expect (width, x, y, player.heap_on_card()) == (width, x, y, some("{99 - seen}.00%"))
        tried += 1
      }
    }

    expect tried >= if is_zoomed { 18 } else { 60 }
  }
}

test "once the wheel has left the pointer on bare ground, the card offers no tip and none is made" {
  set_time_limit(15m)
  var player = Player.paused(World(1), width: 1280, height: 720)
  player.zoom_in_on(1, "84.43%")
  player.hold_heap(0, 2)
  player.tab.point_at(css("canvas"), 740.0, 140.0)
  expect player.tab.is_visible("Let go to tip")
  player.wheel_out()
  expect not player.tab.is_visible(css(".inspector"))
  player.tab.pointer_up()
  expect player.grams_in_heaps() == [5_200_000, 3_140_800, 3_839_329]
}

test "with any tool, letting go after the wheel has zoomed acts on what's under the pointer now" {
  set_time_limit(15m)
  var world = World(1)
  player = Player.paused(world, width: 1280, height: 720)
  for change in [Change.tip, :work_gate, :build, :fit_gate, :dig] {
    player.tab.click(change.tool.label)
    player.point_at(change.from.x, change.from.y)
    player.tab.pointer_down()

    // The pointer goes to where its goal will be, once the wheel has zoomed out again.
    player.wheel_in()
    player.point_at(change.to.x, change.to.y)
    player.wheel_out()
    player.tab.pointer_up()
    _ = drag(edit world, change.tool, [change.from, change.to])
    expect (change, player.saved_world().works == world.works) == (change, true)
    wait(6s)
  }
}

type Shift = wheel | plus_key | resize

test "however the picture moves under a still mouse, the card is as if the mouse had just moved" {
  set_time_limit(15m)
  var player = Player.paused(World(1), width: 1280, height: 720)
  player.tab.focus(css("canvas"))
  for shift in Shift.all {
    pixel = player.view.pixel_of(vec2(18.5, 1.5)).to_f64()
    player.tab.point_at(css("canvas"), pixel.x, pixel.y)
    expect player.tab.texts(css(".inspector h2")) == ["Salt is settling"]
    match shift {
      :wheel => player.wheel_in()
      :plus_key => for _ in 0..3 { player.tab.press("+") }
      :resize => player.resize(1600, 720)
    }

    card = player.tab.texts(css(".inspector"))
    player.tab.point_at(css("canvas"), pixel.x + 1.0, pixel.y)
    expect (shift, card) == (shift, player.tab.texts(css(".inspector")))
    expect not card[0].contains("Salt is settling")
    player.wheel_out()
  }
}

type Break = escape | orders | ledger | help | start_again

fn Player.break_off(self, how: Break) {
  match how {
    :escape => @tab.press("escape")
    :orders => @tab.press("o")
    :ledger => @tab.press("l")
    :help => @tab.press("?")
    :start_again => @tab.press_in("Start again", "enter")
  }
}

test "Escape or any dialog breaks off a drag with any tool, and the next drag works as usual" {
  set_time_limit(15m)
  is_by_finger = each(false, true)
  player = Player.paused(World(1))
  for number, change in Change.all.filter(it => it != :rake) {
    player.tab.click(change.tool.label)
    before = player.saved_text()

    // A finger is slow to simulate, so it tries the ways in turn.
    ways = Break.all.filter(how => not is_by_finger or Int(how) == number % 5)
    for how in ways.map(it => some(it)) + [none] {
      if is_by_finger {
        player.touch(change.from.x, change.from.y)
        player.slide_to(change.to.x, change.to.y)
      } else {
        player.point_at(change.from.x, change.from.y)
        player.tab.pointer_down()
        player.point_at(change.to.x, change.to.y)
      }

      if how is some(way) { player.break_off(way) }
      if is_by_finger { player.tab.finger_up() } else { player.tab.pointer_up() }
      expect (change, how, player.saved_text() == before) == (change, how, how is not none)
      expect how is none or player.messages().is_empty()
      player.tab.press("escape")
    }

    wait(6s)
  }
}

test "Escape breaks off a drag by the keys, and one that's moving the view" {
  set_time_limit(15m)
  var player = Player.paused(World(1))
  player.tab.focus(css("canvas"))
  player.steer_between((10.0, 4.5), (5.5, -1.5))
  player.tab.key_down("space")
  player.steer("right", 1.5)
  expect player.tab.is_visible("Let go to tip")
  player.tab.press("escape")
  player.tab.key_repeat("space")
  player.tab.key_up("space")
  expect player.saved_world().kept() == World(1).kept()

  player.zoom_in_on(1, "84.43%")
  player.point_at(5, 0.5)
  player.tab.pointer_down()
  player.point_at(5.5, 0.5)
  labels = player.tab.bounding_boxes(css(".heap-label"))
  player.tab.press("escape")
  player.point_at(6.5, 0.5)
  expect player.tab.bounding_boxes(css(".heap-label")) == labels
}

test "a rake that's broken off leaves what it has gathered as a finished heap, and takes no more" {
  set_time_limit(15m)
  player = Player.paused(World(1))
  player.tab.click("Rake")
  for row, how in [Break.escape, :orders] {
    player.point_at(16.5, F32(row) + 0.5)
    player.tab.pointer_down()
    player.break_off(how)
    expect player.messages().count(text => text.starts_with("You raked")) == 1
    player.tab.press("escape")
    player.point_at(19.5, F32(row) + 0.5)
    player.tab.pointer_up()
    expect player.saved_world().works.stock.heaps[3 + row]
      == World(1).works.stock.plots[16 + row * 20].crust
    wait(6s)
  }
}

test "a tab that loses the works drops its drag, and tells of nothing" {
  set_time_limit(15m)
  first = Player.paused(World(1))
  second = Player.at_blank_tab()
  first.hold_heap(1, 2)
  second.visit()
  first.tab.pointer_up()
  expect first.messages().is_empty()
  expect every player in [first, second] { player.heap_labels() == ["75.00%", "84.43%", "97.06%"] }

  first.tab.click("Take the works back")
  first.tab.click("Rake")
  first.point_at(16.5, 0.5)
  first.tab.pointer_down()
  second.tab.click("Take the works back")
  first.tab.pointer_up()
  expect first.messages().is_empty()

  // Only a finished heap can be promised.
  second.click_heap(3)
  expect second.saved_world().yard.promised == [3]
  expect second.saved_world().works.stock.heaps[3] == World(1).works.stock.plots[16].crust
}

test "a drag from across the works leaves a gate shut, but a click or a trembling tap opens it" {
  set_time_limit(15m)
  player = Player.paused(World(1))
  player.drag([(18, 1.5), (0, 4.5)])
  expect player.saved_world().kept() == World(1).kept() and player.tab.is_checked("Crew")

  if each(true, false) {
    player.click(0, 4.5)
  } else {
    player.touch(0, 4.5)
    player.tab.finger_up()
  }

  expect player.saved_world().works.walls.at(land.south_from(0, 4)) is :open_gate(_)
  expect not player.tab.is_checked("Crew")
}
