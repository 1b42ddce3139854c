// Zooming and moving the view.
import test_tabs { css }
import ../testing/player { Player }
import ../world { World }

with test_tabs

test "in an upright phone's window the sea is at the top, and a pinch fills the window with one pond" {
  set_time_limit(15m)
  player = Player(width: 360, height: 640, has_touch: each(true, false))
  player.look()
  expect [-2.5, 1.5, 7.7, 18.7].map(x => player.hue_at(F32(x), 1.5))
    == [:blue, :blue, :green, :pink]
  expect player.hue_at(3, 4.5) == :brown

  player.spread_fingers(3, 1.5)
  player.look()
  expect player.hue_at(3, 4.5) == :blue and player.hue_at(7.7, 1.5) == :blue

  for _ in 0..20 { player.tab.scroll_by(css("canvas"), 0.0, 200.0) }
  player.look()
  expect player.hue_at(3, 4.5) == :brown
}

test "keys zoom in, and the view follows the cursor, which goes the way that the window shows" {
  set_time_limit(15m)
  player = Player(width: 360, height: 640)
  player.tab.press_in(css("canvas"), "down")
  expect player.distance_to(css(".cursor"), 10.5, 4.5) < 0.1

  for _ in 0..10 { player.tab.press("+") }
  player.steer("up", 9.0)
  player.steer("left", 3.0)
  player.look()
  cross = player.tab.bounding_box(css(".cursor"))
  expect 0.0 < cross.x < 360.0 and 0.0 < cross.y < 640.0

  // Unzoomed, these pixels show a green pond and a yellow one.
  expect player.hue_at(9, 2) == :blue and player.hue_at(14, 2) == :blue

  player.tab.press("0")
  expect player.distance_to(css(".cursor"), 1.5, 1.5) < 0.1
}

test "resizing the window ends the zoom" {
  set_time_limit(15m)
  var player = Player.paused(World(1), width: 1280, height: 720)
  at_first = player.tab.bounding_boxes(css(".heap-label"))
  player.wheel_in()
  expect player.tab.bounding_boxes(css(".heap-label")) != at_first
  for width in [1200, 1280] { player.resize(width, 720) }
  expect player.tab.bounding_boxes(css(".heap-label")) == at_first
}
