import test_tabs { css, wait }
import ./player { Player }

with test_tabs

test "a pinch with the rake in hand starts no heap" {
  set_time_limit(15m)
  player = Player()
  player.tab.click("Rake")
  player.spread_fingers(3, 1.5)
  expect player.tab.count(css(".heap-label")) == 3
}
