// What the browser keeps, starting again, and which tab has the works.
import test_tabs { css, open_tab, wait }
import ../keeper { holder_key }
import ../rules/land
import ../rules/minerals { Minerals }
import ../rules/weather { ticks_a_day }
import ../saved
import ../testing/player { Player }
import ../testing/saves { add_to, works_key }
import ../testing/worlds { run_until }
import ../world { World }

with test_tabs

const welcome = "The crew is at work. Watch them, or click a red gate to take over."

fn Player.almanac(self) -> List<Text> { @tab.texts(css(".date, .coins, .forecast li")) }

test "a reload brings back paused works with their hour, forecast, walls, gates and ledger" {
  set_time_limit(15m)
  player = Player()
  wait(3s)
  player.tab.click("Pause")
  player.tab.click("Wall")
  player.drag([(14, 8), (14, 11)])
  player.tab.click("Gate")
  player.click(14, 9.5)
  (almanac, ledger) = (player.almanac(), player.read_ledger())
  player.tab.click("Tend")
  player.click(0.3, 9.5)

  player.reload()
  wait(5s)
  player.look()
  expect player.almanac() == almanac and almanac[0] == "Day 1, 09:00"
  expect player.read_ledger() == ledger
  expect player.tab.attribute("Pause", "aria-pressed") == "true"
    and not player.tab.is_checked("Crew")
  expect player.hue_at(14, 9.4) == :red
  expect player.color_at(14, 10.5).g > player.color_at(13.5, 10.5).g + 15
  expect player.hue_at(0, 9.4) != :red and player.hue_at(0, 1.4) == :red
  expect player.messages().is_empty()
}

test "only a new works has a welcome, and no time passes while the page is closed" {
  set_time_limit(15m)
  player = Player.with_saved(none)
  expect player.messages() == [welcome]
  player.tab.click("Fast forward")
  wait(5250ms)
  expect player.almanac()[0] == "Day 1, 18:00"
  player.tab.close()

  wait(5m)
  later = Player.at_blank_tab()
  later.visit()
  expect later.almanac()[0] == "Day 1, 18:00" and later.messages().is_empty()
  expect later.tab.attribute("Fast forward", "aria-pressed") == "true"
  expect later.tab.is_checked("Crew")
}

test "while the works run, what's saved is never more than half a second behind" {
  set_time_limit(15m)
  player = Player()
  player.tab.set_frame_rate(20)
  wait(1s)
  var seen = List<Int>()
  for _ in 0..40 {
    wait(50ms)
    seen.push(player.saved_world().works.ticks)
  }

  // There's a tick in each frame, and no save in most.
  player.tab.click("Pause")
  expect 0 <= player.saved_world().works.ticks - seen[39] <= 10
  expect every frame in 10..40 { 9 <= seen[frame] - seen[frame - 10] <= 11 }
  expect Set.of(seen).size <= 5
}

test "a reload just after the boat's first purchase neither loses its coins nor pays them again" {
  set_time_limit(15m)
  player = Player()
  player.tab.click("Fast forward")
  while player.almanac()[1] == "0 coins" { wait(250ms) }
  player.tab.click("Pause")
  player.reload()
  for _ in 0..2 {
    expect player.almanac()[1] == "26 coins" and not player.heap_labels().has("75.00%")
    expect player.read_ledger()["Shipped"]
      == Minerals { chalk: 520_000, salt: 3_900_000, bitter: 780_000 }
    player.tab.click("Fast forward")
    wait(1s)
  }
}

test "a reload in the middle of a stroke leaves a finished heap of just what was raked" {
  set_time_limit(15m)
  player = Player()
  player.tab.click("Pause")
  before = player.saved_world().works.stock
  player.tab.click("Rake")
  player.point_at(16.5, 0.5)
  player.tab.pointer_down()
  for (x, y) in [(16.5, 2.5), (17.5, 2.5), (17.5, 0.5)] { player.point_at(F32(x), F32(y)) }

  player.reload()
  player.tab.pointer_up()
  (west, east) = ([16, 17, 36, 37, 56, 57], [18, 19, 38, 39, 58, 59])
  halves = [west, east].map(
    half => Minerals.by(mineral => half.sum(id => before.plots[id].crust.grams(mineral)))
  )
  expect player.heap_labels().size == 4
  expect player.saved_world().works.stock.heaps[3..5] == [halves[0], Minerals {}]

  player.tab.click("Rake")
  player.drag([(18.5, 0.5), (18.5, 2.5), (19.5, 2.5), (19.5, 0.5)])
  expect player.heap_labels().size == 5 and player.saved_world().works.stock.heaps[3..5] == halves
}

test "saved works with a gram too many, or cut off halfway, give way to new ones, and say why" {
  set_time_limit(15m)
  var world = World(1)
  world.advance(20.0)
  text = saved.write(world, :paused)
  (damaged, why) = each(
    (add_to(text, "heaps", "salt", 1), "its books don't balance"),
    (Text(text[..text.size / 2]), "it couldn't be read"),
  )
  player = Player.with_saved(damaged)
  expect player.almanac()[..2] == ["Day 1, 08:00", "0 coins"]
  expect player.messages().sorted()
    == [welcome, "The saved works couldn't be used, because {why}. This is a new one."]

  player.reload()
  expect player.messages().is_empty()
}

test "if the browser won't save, play goes on, the page says so once, and it saves when it can" {
  set_time_limit(15m)
  player = Player.at_blank_tab()
  player.tab.set_storage_full(true)
  player.visit()
  wait(10s)
  expect player.messages()
    == ["This browser won't save the works. You can play on, but a reload will lose what you do."]
  player.tab.click("Dismiss")
  wait(2s)
  expect player.messages().is_empty() and player.almanac()[0] == "Day 1, 14:00"

  player.tab.set_storage_full(false)
  wait(1s)
  expect player.saved_world().works.hour() == 14
}

fn on_day_three() -> Text {
  var world = World(1)
  run_until(edit world, 2 * ticks_a_day)
  saved.write(world, :quick)
}

test "Start again changes nothing if it's declined, and otherwise gives the starting works for good" {
  set_time_limit(15m)
  player = Player.with_saved(on_day_three())
  player.tab.click("Start again")
  wait(1s)
  before = player.tab.stored(:local, works_key)
  for key in ["c", "p"] { player.tab.press(key) }
  wait(3s)
  player.tab.click("Keep my works")
  expect player.tab.stored(:local, works_key) == before
  expect player.almanac()[0] == "Day 3, 00:00" and player.almanac()[1] != "0 coins"

  wait(1s)
  player.tab.click("Start again")
  player.tab.click("Yes, start again")
  expect player.messages() == [welcome]
  for _ in 0..2 {
    expect player.almanac()[..2] == ["Day 1, 08:00", "0 coins"]
    expect player.heap_labels() == ["75.00%", "84.43%", "97.06%"]
    player.reload()
  }

  (first, second) = (World(1).works, player.saved_world().works)
  expect any day in 0..30 { first.sky(day) != second.sky(day) }
}

test "works that were given up don't come back, even if the new ones couldn't be saved" {
  set_time_limit(15m)
  player = Player.with_saved(on_day_three())
  player.tab.set_storage_full(true)
  player.tab.click("Start again")
  player.tab.click("Yes, start again")
  player.reload()
  expect player.almanac()[..2] == ["Day 1, 08:00", "0 coins"]
}

const stopped = "The works are open in another tab"

test "the tab that was opened last has the works, until the other takes them back as they stand" {
  set_time_limit(15m)
  first = Player.with_saved(on_day_three())
  wait(1s)
  second = Player.at_blank_tab()
  second.visit()
  expect first.tab.is_visible(stopped) and not second.tab.is_visible(stopped)
  at_stop = first.almanac()
  expect second.almanac() == at_stop and at_stop[0] == "Day 3, 02:00"

  for key in ["escape", "escape", "p", "c"] { first.tab.press(key) }
  wait(2s)
  second.tab.click("Wall")
  second.drag([(14, 8), (14, 11)])
  expect first.almanac() == at_stop and first.tab.is_visible(stopped)
  expect first.tab.is_visible("Wall in ponds of your own here")

  first.tab.click("Take the works back")
  expect first.almanac() == second.almanac() and first.almanac()[0] == "Day 3, 06:00"
  wait(1s)
  expect second.tab.is_visible(stopped) and not first.tab.is_visible(stopped)
  expect [first, second].map(player => player.almanac()[0]) == ["Day 3, 08:00", "Day 3, 06:00"]
  expect not first.tab.is_visible("Wall in ponds of your own here")
  expect first.saved_world().works.walls.at(land.south_from(14, 9)) == :wall
}

test "a tab that didn't hear the works being taken neither saves over them nor throws them away" {
  set_time_limit(15m)
  player = Player()
  is_starting_again = each(false, true)
  if is_starting_again { player.tab.click("Start again") }
  player.tab.store(:local, holder_key, "another tab", is_heard: false)
  player.tab.store(:local, works_key, on_day_three(), is_heard: false)
  if is_starting_again { player.tab.click("Yes, start again") }
  wait(1s)
  expect player.tab.is_visible(stopped) and player.tab.stored(:local, works_key) == on_day_three()
}

test "a tab that loses the works drops its question about starting again" {
  set_time_limit(15m)
  first = Player()
  first.tab.click("Start again")
  expect first.tab.is_visible("Start again?")
  Player.at_blank_tab().visit()
  expect first.tab.is_visible(stopped) and not first.tab.is_visible("Start again?")
}

// A test that has parameters would have its random numbers drawn too, and give two tabs one uuid.
test "of three tabs that take the works in any order, all stop but the last to take them" {
  set_time_limit(15m)

  // Each of the 27 runs of three turns is somewhere in this.
  takers = "00010020110120210221112122200".bytes.map(digit => Int(digit - '0'))
  tabs = List.filled_by(3, _ => open_tab("/"))
  var holder = 2
  wait(1s)
  for taker in takers {
    if taker == holder { tabs[taker].reload() } else { tabs[taker].click("Take the works back") }
    holder = taker
    wait(1s)
    expect every number, tab in tabs { tab.is_visible(stopped) == (number != holder) }
  }
}

test "a browser that's full doesn't take a tab that has closed for one that has the works" {
  tab = open_tab("/")
  tab.set_storage_full(true)
  tab.reload()
  wait(2s)
  expect not tab.is_visible(stopped)
}
