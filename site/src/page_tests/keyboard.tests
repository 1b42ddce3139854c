// The cursor, Space and the shortcuts.
import test_tabs { css, wait }
import ../panels/help
import ../testing/player { Hue, Player }
import ../world { World }

with test_tabs

// ## The cursor

// The cursor starts at (10, 4.5).
test "a gate can be opened with only the keyboard" {
  set_time_limit(15m)
  player = Player()
  player.tab.press_in(css("canvas"), "left")
  player.steer("left", 9.5)
  player.tab.press("space")
  wait(1s)
  player.look()
  expect player.hue_at(0, 4.4) != :red and not player.tab.is_checked("Crew")
}

test "with each tool, the keyboard leaves the works and the card just as the mouse does" {
  set_time_limit(15m)
  var outcomes = List<(Text, List<Hue>)>()
  for is_by_keys in [false, true] {
    player = Player()
    player.tab.click("Pause")
    player.tab.focus(css("canvas"))
    var at = (10.0, 4.5), cards = ""

    // Each stroke is a tool, where it starts and where it ends.
    for (tool, from, to) in [
      ("r", (17.5, 4.5), (19.5, 4.5)),
      ("t", (20.0, 4.5), (20.0, 4.5)),
      ("w", (14.0, 8.0), (14.0, 11.0)),
      ("g", (14.0, 9.5), (14.0, 9.5)),
      ("d", (12.0, 1.5), (12.0, 1.5)),
      ("t", (8.5, -1.5), (8.5, -1.5)),
    ] {
      player.tab.press(tool)
      if is_by_keys {
        player.steer_between(at, from)
        player.tab.key_down("space")
        player.steer_between(from, to)
        player.tab.key_up("space")
      } else {
        player.drag([from, to].map(((x, y)) => (F32(x), F32(y))))
      }

      at = to
      if tool == "r" or to.1 < 0.0 { cards.add(player.tab.texts(css(".inspector")).join("")) }
      wait(6s)  // A toast may lie over the next place.
    }

    player.look()
    hues = [(20, 4.4), (14, 9.4), (12, 1.5)].map(((x, y)) => player.hue_at(F32(x), F32(y)))
    expect hues[0] != :red and hues[1] == :red and hues[2] != :brown and cards.contains("pure")
    outcomes.push((cards + player.tab.texts(css(".heap-label, .hint")).join(" "), hues))
    player.tab.close()
  }

  expect outcomes[1] == outcomes[0]
}

test "Space only shows a cursor that's hidden, and uses no tool" {
  set_time_limit(15m)
  player = Player()
  player.tab.press("r")
  player.tab.press_in(css("canvas"), "space")
  expect player.tab.is_visible(css(".cursor")) and player.tab.count(css(".heap-label")) == 3
}

test "the keys leave the hand to a mouse that's down, and an arrow with Ctrl shows no cursor" {
  set_time_limit(15m)
  player = Player.paused(World(1), width: 1280, height: 720)
  player.tab.focus(css("canvas"))
  player.hold_heap(1, 2)
  for key in ["left", "space"] { player.tab.press(key) }
  expect not player.tab.is_visible(css(".cursor"))
  expect player.tab.texts(css(".outcome"))
    == ["Together they make 6,980 kg, 91.38% pure. Kitchen salt, worth 349 coins."]

  player.tab.pointer_up()
  expect player.heap_labels() == ["75.00%", "91.38%"]
  player.tab.press("ctrl+left")
  expect not player.tab.is_visible(css(".cursor"))
  player.tab.press("left")
  expect player.tab.is_visible(css(".cursor"))
}

// ## Shortcuts

test "keys pick up the tools, and open the help, which stops the clock" {
  set_time_limit(15m)
  player = Player()
  for (key, tool) in [("r", "Rake"), ("w", "Wall"), ("g", "Gate"), ("d", "Dig"), ("t", "Tend")] {
    player.tab.press(key)
    expect player.tab.texts(css("[aria-label=Tools] [aria-pressed=true]")) == [tool]
  }

  player.tab.press("?")
  wait(5s)
  expect player.tab.is_visible("How to make salt")
  expect player.tab.texts(css(".recipes b")) == ["Chalk:", "The purest salt:", "Bitter salts:"]
  expect player.tab.has_text(css(".tipping"), "With Tend, drag a finished heap onto another")
  expect player.tab.texts(css(".date")) == ["Day 1, 08:00"]
  player.tab.click("Close")
  expect not player.tab.is_visible("How to make salt")
}

test "F and P switch the pace, and the clock runs on behind the ledger and the orders" {
  set_time_limit(15m)
  player = Player.paused(World(1), width: 1280, height: 720)
  for (key, pace) in [
    ("f", "Fast forward"), ("p", "Pause"), ("p", "Play"), ("f", "Fast forward"), ("f", "Play"),
  ] {
    player.tab.press(key)
    expect player.tab.attribute(css("[aria-label=Time] [aria-pressed=true]"), "aria-label") == pace
  }

  for (opener, time, date) in [("Ledger", 4500ms, "Day 1, 10:00"), ("Orders", 4s, "Day 1, 12:00")] {
    player.tab.click(opener)
    wait(time)
    expect player.tab.texts(css(".date")) == [date]
    player.tab.click("Close")
  }
}

test "P still pauses if it's held long enough to repeat" {
  set_time_limit(15m)
  player = Player()
  player.tab.key_down("p")
  player.tab.key_repeat("p")
  player.tab.key_up("p")
  expect player.tab.attribute("Pause", "aria-pressed") == "true"
}

test "the repeats of a shortcut that's held change nothing more" {
  set_time_limit(15m)
  player = Player()
  for command in help.commands {
    player.tab.key_down(command.keys)
    pressed_once = player.controls()
    player.tab.key_repeat(command.keys)
    player.tab.key_up(command.keys)
    expect (command.label, player.controls()) == (command.label, pressed_once)
    player.tab.press("escape")
  }
}
