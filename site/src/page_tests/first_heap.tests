// The first game that README.md walks a newcomer through.
import test_tabs { css, wait }
import ../testing/player { Player }

with test_tabs

test "README.md's first heap is raked, promised and shipped as it says, by a quick or a slow hand" {
  set_time_limit(15m)
  (delay, kilograms, purity, coins) =
    each((0s, "3,936", "97.00%", 393), (2s, "4,105", "96.71%", 410))
  player = Player.with_saved(none, width: 1280, height: 720)
  wait(delay)
  player.tab.press("p")
  player.click(20, 1.5)
  expect player.messages().has("The works are yours. Switch the crew on to hand them back.")

  player.tab.press("p")
  while not player.tab.is_visible("Rake the salt") { wait(250ms) }
  wait(delay)
  player.tab.press("p")
  player.tab.press("r")
  player.drag([(16.5, 0.5), (19.5, 0.5), (19.5, 1.5), (16.5, 1.5), (16.5, 2.5), (19.5, 2.5)])
  expect player.messages().filter(text => text.starts_with("You raked")) == [
    "You raked {kilograms} kg, {purity} pure. Flower of salt, worth {coins} coins. It's {purity} salt and suits the salt order.",
  ]
  expect player.heap_labels().last() == purity

  player.tab.press("t")
  player.click_heap(player.heap_labels().size - 1)
  player.tab.press("f")
  while player.tab.texts(css(".coins")) == ["0 coins"] { wait(250ms) }
  expect player.messages()
    .has("You filled the salt order on time, and earned 200 coins. The next is for 12 t at 97%.")
  expect player.tab.texts(css(".coins")) == ["{coins + 200} coins"]
}
