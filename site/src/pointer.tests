// What the mouse and fingers do on the page, when something else happens in the middle of a drag.
import test_tabs { css, wait }
import ./player { Player }
import ./saved
import ./world { World }

with test_tabs

fn Player.grams_in_heaps(self) -> List<Int> {
  @saved_world().works.stock.heaps.map(pile => pile.weight()).filter(grams => grams > 0)
}

// The second finger lands on something that lies over the picture, and not on the picture itself.
fn Player.touch_over(self, target: Str) { @tab.finger_down(target, 20.0, 20.0, finger: 2) }

fn Player.slide_away(self, target: Str) { @tab.finger_move(target, 30.0, -40.0, finger: 2) }

test "a pinch with one finger on a message tips nothing, and a drag then tips as usual" {
  set_time_limit(15m)
  player = Player.with_screen(saved.write(World(1), :paused), 390, 844)
  player.tip_by_finger(1, 2)
  wait(250ms)
  for (lands_first, lifts_first) in [(1, 1), (1, 2), (2, 1), (2, 2)] {
    if lands_first == 2 { player.touch_over(css(".toast")) }
    player.touch(3.6, -1.75)
    if lands_first == 1 { player.touch_over(css(".toast")) }
    player.slide_to(6.9, -1.75)
    player.slide_away(css(".toast"))
    for finger in [lifts_first, 3 - lifts_first] { player.tab.finger_up(finger: finger) }
    expect player.grams_in_heaps() == [5_200_000, 6_980_129]
    expect player.tab.texts(css(".heap-label")) == ["75.00%", "91.38%"]
  }

  player.tip_by_finger(0, 2)
  expect player.grams_in_heaps() == [12_180_129]
}

test "a pinch with one finger on the toolbar neither digs nor rakes" {
  set_time_limit(15m)
  player = Player.with_screen(saved.write(World(1), :paused), 390, 844)
  for (tool, from, to) in [("Dig", (19.5, 2.9), (12.0, 2.9)), ("Rake", (19.5, 1.5), (16.5, 1.5))] {
    player.tab.tap(tool)
    player.touch(F32(from.0), F32(from.1))
    player.touch_over("Wall")
    player.slide_to(F32(to.0), F32(to.1))
    player.tab.finger_move("Wall", 20.0, 80.0, finger: 2)
    for finger in 1..=2 { player.tab.finger_up(finger: finger) }
    expect player.saved_world().works == World(1).works and player.tab.is_checked("Crew")
  }
}
