// Strokes that end some other way than by letting go, and pinches, which never start one.
import test_tabs { css, wait }
import ../hand { Tool }
import ../testing/player { Player }
import ../testing/worlds { Change }
import ../world { World }

with test_tabs

// The ways that a stroke can end. With some the player backs out, and a dialog may then be open.
table Ending    | backs_out: Bool {
  lift          | false
  interruption  | false
  second_finger | false
  same_tool     | false
  other_tool    | false
  escape        | true
  orders        | true
  ledger        | true
  help          | true
  start_again   | true
}

// Does what comes before the pointer is lifted, in a stroke with this tool.
fn Player.bring_about(self, ending: Ending, tool: Tool) {
  match ending {
    :lift => {}
    :interruption => @tab.cancel_touch()
    :second_finger => @touch(14, 9.5, finger: 2)
    :same_tool => @tab.press(tool.name[..1])
    :other_tool => @tab.press("w")
    :escape => @tab.press("escape")
    :orders => @tab.press("o")
    :ledger => @tab.press("l")
    :help => @tab.press("?")
    :start_again => @tab.press_in("Start again", "enter")
  }
}

fn Player.end_touch(self, ending: Ending, tool: Tool) {
  @bring_about(ending, tool)
  if ending != :interruption { @tab.finger_up() }
  if ending == :second_finger { @tab.finger_up(finger: 2) }
}

// ## Drags that are broken off

test "however a stroke ends, the player hears of its heap once, and takes over only if it raked" {
  set_time_limit(15m)
  player = Player()
  player.tab.click("Pause")
  for row, ending in Ending.all {
    // The flats are bare, and each row of the ponds by the sea has chalk.
    for (x, y, heaps) in [(9.5, 9.5, 0), (4.5, F32(row) + 0.5, 1)] {
      player.tab.press("r")
      player.touch(F32(x), y)
      player.slide_to(F32(x) + 2, y)
      player.end_touch(ending, tool: :rake)
      if ending.backs_out { player.tab.press("escape") }
      told = player.tab.screen().split_text("You raked").list().size - 1
      expect (ending, told, player.tab.is_checked("Crew")) == (ending, heaps, heaps == 0)
    }

    player.tab.press("c")
    wait(6s)
  }
}

test "a rake that's interrupted still tells of its heap, and stands the crew down" {
  set_time_limit(15m)
  player = Player()
  player.tab.click("Rake")
  player.touch(16.5, 0.5)
  player.slide_to(19.5, 0.5)
  player.tab.cancel_touch()
  expect player.tab.count(css(".heap-label")) == 4
  expect not player.tab.is_checked("Crew") and player.tab.has_text(css(".toasts"), "You raked")
}

test "a rake that's broken off leaves what it has gathered as a finished heap, and takes no more" {
  set_time_limit(15m)
  player = Player.paused(World(1))
  player.tab.click("Rake")
  for row, ending in [Ending.escape, :orders] {
    player.point_at(16.5, F32(row) + 0.5)
    player.tab.pointer_down()
    player.bring_about(ending, :rake)
    expect player.messages().count(text => text.starts_with("You raked")) == 1
    player.tab.press("escape")
    player.point_at(19.5, F32(row) + 0.5)
    player.tab.pointer_up()
    expect player.saved_world().works.stock.heaps[3 + row]
      == World(1).works.stock.plots[16 + row * 20].crust
    wait(6s)
  }
}

test "a heap that's let go anywhere else, or whose drag is broken off, changes nothing" {
  set_time_limit(15m)
  player = Player()
  player.tab.click("Pause")
  before = player.saved_world().kept()
  for (x, y) in [(11.9, -1.75), (0, 4.5), (6.9, -1.75)] {
    player.drag([(6.9, -1.75), (9, 1), (F32(x), F32(y))])
  }

  for ending in [Ending.second_finger, :interruption, :same_tool, :other_tool] {
    player.touch(6.9, -1.75)
    player.slide_to(5.3, -1.75)
    expect player.tab.is_visible("Let go to tip")
    player.end_touch(ending, tool: :tend)
    expect not player.tab.is_visible("Let go to tip")
  }

  player.tab.click("Rake")
  player.tip(2, 1)
  expect player.saved_world().kept() == before and player.messages().is_empty()
}

test "Escape or any dialog breaks off a drag with any tool, and the next drag works as usual" {
  set_time_limit(15m)
  is_by_finger = each(false, true)
  player = Player.paused(World(1))
  for number, change in Change.all.filter(it => it != :rake) {
    player.tab.click(change.tool.label)
    before = player.saved_text()

    // A finger is slow to simulate, so it tries the ways in turn.
    ways = Ending.all.filter(it => it.backs_out)
    for ending in (if is_by_finger { ways[number % 5..][..1] } else { ways[..] }) + [:lift] {
      if is_by_finger {
        player.touch(change.from.x, change.from.y)
        player.slide_to(change.to.x, change.to.y)
      } else {
        player.point_at(change.from.x, change.from.y)
        player.tab.pointer_down()
        player.point_at(change.to.x, change.to.y)
      }

      player.bring_about(ending, change.tool)
      if is_by_finger { player.tab.finger_up() } else { player.tab.pointer_up() }
      expect (change, ending, player.saved_text() == before) == (change, ending, ending != :lift)
      expect ending == :lift or player.messages().is_empty()
      player.tab.press("escape")
    }

    wait(6s)
  }
}

test "Escape breaks off a drag by the keys, and one that's moving the view" {
  set_time_limit(15m)
  var player = Player.paused(World(1))
  player.tab.focus(css("canvas"))
  player.steer_between((10.0, 4.5), (5.5, -1.5))
  player.tab.key_down("space")
  player.steer("right", 1.5)
  expect player.tab.is_visible("Let go to tip")
  player.tab.press("escape")
  player.tab.key_repeat("space")
  player.tab.key_up("space")
  expect player.saved_world().kept() == World(1).kept()

  player.zoom_in_on(1, "84.43%")
  player.point_at(5, 0.5)
  player.tab.pointer_down()
  player.point_at(5.5, 0.5)
  labels = player.tab.bounding_boxes(css(".heap-label"))
  player.tab.press("escape")
  player.point_at(6.5, 0.5)
  expect player.tab.bounding_boxes(css(".heap-label")) == labels
}

test "a stroke by the keys ends when the focus leaves the works" {
  set_time_limit(15m)
  player = Player()
  player.tab.press("r")
  player.tab.focus(css("canvas"))
  player.steer("right", 8.5)
  player.tab.key_down("space")
  expect player.tab.is_visible(css(".cursor"))
  player.tab.press("tab")
  expect player.tab.has_text(css(".toasts"), "You raked")
    and not player.tab.is_visible(css(".cursor"))
}

test "a tab that loses the works drops its drag, and tells of nothing" {
  set_time_limit(15m)
  first = Player.paused(World(1))
  second = Player.at_blank_tab()
  first.hold_heap(1, 2)
  second.visit()
  first.tab.pointer_up()
  expect first.messages().is_empty()
  expect every player in [first, second] { player.heap_labels() == ["75.00%", "84.43%", "97.06%"] }

  first.tab.click("Take the works back")
  first.tab.click("Rake")
  first.point_at(16.5, 0.5)
  first.tab.pointer_down()
  second.tab.click("Take the works back")
  first.tab.pointer_up()
  expect first.messages().is_empty()

  // Only a finished heap can be promised.
  second.click_heap(3)
  expect second.saved_world().yard.promised == [3]
  expect second.saved_world().works.stock.heaps[3] == World(1).works.stock.plots[16].crust
}

// ## Pinches

test "a pinch with the rake in hand starts no heap" {
  set_time_limit(15m)
  player = Player()
  player.tab.click("Rake")
  player.spread_fingers(3, 1.5)
  expect player.tab.count(css(".heap-label")) == 3
}

test "a pinch changes nothing in the works with any tool, but a finger by itself does" {
  set_time_limit(15m)
  player = Player()
  player.tab.click("Pause")
  at_first = player.read_ledger()

  // These are a pan's gate and a wall of the flats. The pinch is inward, so the view stays put.
  for tool in Tool.all {
    player.tab.click(tool.label)
    for (x, y) in [(19.7, 1.5), (13.5, 7.8)] {
      player.touch(F32(x), F32(y))
      player.touch(12, 10, finger: 2)
      player.slide_to(13, 9)
      for finger in 1..=2 { player.tab.finger_up(finger: finger) }
    }
  }

  player.tab.click("Rake")
  player.look()
  expect player.read_ledger() == at_first and player.tab.is_checked("Crew")
  expect player.tab.is_visible("Wall in ponds of your own here")
  expect player.hue_at(20, 1.4) == :red and player.hue_at(13.5, 7.95) == :brown

  // A tap and a slide rake all of the pan's twelve plots between them.
  player.touch(19.5, 0.5)
  player.tab.finger_up()
  expect player.tab.count(css(".heap-label")) == 4
  player.touch(18.5, 0.5)
  for (x, y) in [(16.5, 0.5), (16.5, 1.5), (19.5, 1.5), (19.5, 2.5), (16.5, 2.5)] {
    player.slide_to(F32(x), F32(y))
  }

  player.tab.finger_up()
  expect player.tab.count(css(".heap-label")) == 5
  expect player.tab.texts(css(".gauge small")) == ["0 kg settled"; 3]
}

// The second finger lands on something that lies over the picture, and not on the picture itself.
fn Player.touch_over(self, target: Str) { @tab.finger_down(target, 20.0, 20.0, finger: 2) }

fn Player.slide_away(self, target: Str) { @tab.finger_move(target, 70.0, 20.0, finger: 2) }

test "a pinch with one finger on a message tips nothing, and a drag then tips as usual" {
  set_time_limit(15m)
  player = Player.paused(World(1), width: 390, height: 844, has_touch: true)
  player.tip_by_finger(1, 2)
  wait(250ms)
  for (lands_first, lifts_first) in [(1, 1), (1, 2), (2, 1), (2, 2)] {
    if lands_first == 2 { player.touch_over(css(".toast")) }
    player.touch(3.6, -1.75)
    if lands_first == 1 { player.touch_over(css(".toast")) }
    player.slide_to(6.9, -1.75)
    player.slide_away(css(".toast"))
    for finger in [lifts_first, 3 - lifts_first] { player.tab.finger_up(finger: finger) }
    expect player.grams_in_heaps() == [5_200_000, 6_980_129]
    expect player.heap_labels() == ["75.00%", "91.38%"]
  }

  player.tip_by_finger(0, 2)
  expect player.grams_in_heaps() == [12_180_129]
}

test "a pinch with one finger on the toolbar neither digs nor rakes" {
  set_time_limit(15m)
  player = Player.paused(World(1), width: 390, height: 844, has_touch: true)
  for (tool, from, to) in [("Dig", (19.5, 2.9), (12.0, 2.9)), ("Rake", (19.5, 1.5), (16.5, 1.5))] {
    player.tab.tap(tool)
    player.touch(F32(from.0), F32(from.1))
    player.touch_over("Wall")
    player.slide_to(F32(to.0), F32(to.1))
    player.tab.finger_move("Wall", 20.0, 80.0, finger: 2)
    for finger in 1..=2 { player.tab.finger_up(finger: finger) }
    expect player.saved_world().works == World(1).works and player.tab.is_checked("Crew")
  }
}

type Landing = second | first | first_and_slides

test "with another finger on a message or a bar, no stroke changes the works, as it does alone" {
  set_time_limit(15m)

  // The message about a save that can't be read stays up.
  player = Player.with_saved("unreadable", width: 390, height: 844, has_touch: true)
  player.tab.click("Pause")
  for number, change in Change.all {
    player.tab.tap(change.tool.label)
    before = player.saved_text()
    for landing in Landing.all {
      turn = number + Int(landing)
      other = css([".toast[data-kind=warning]", ".crew", ".forecast"][turn % 3])
      if landing != :second { player.touch_over(other) }
      if landing == :first_and_slides { player.slide_away(other) }
      player.touch(change.from.x, change.from.y)
      if landing == :second { player.touch_over(other) }

      // Either the other finger lifts before this one moves, or it's the last to lift.
      if turn % 2 == 0 { player.tab.finger_up(finger: 2) }
      player.slide_to(change.to.x, change.to.y)
      player.tab.finger_up()
      if turn % 2 == 1 { player.tab.finger_up(finger: 2) }
      expect (change, landing, player.saved_text() == before) == (change, landing, true)
    }

    player.touch(change.from.x, change.from.y)
    player.slide_to(change.to.x, change.to.y)
    player.tab.finger_up()
    expect (change, player.saved_text() == before) == (change, false)
    wait(6s)
  }
}
