// What the GPU draws, by day and by night.
import test_tabs { css, open_tab, wait }
import ../rules/weather { ticks_a_day, ticks_an_hour }
import ../saved
import ../testing/player { Player }
import ../testing/saves { add_to }
import ../testing/worlds { run_until }
import ../world { World }

with test_tabs

test "the ponds go from blue through green to pink, between the sea and the yard" {
  set_time_limit(15m)
  player = Player()
  player.look()
  expect [2.5, 7.7, 18.7].map(x => player.hue_at(F32(x), 1.5)) == [:blue, :green, :pink]
  expect player.hue_at(-3.5, 6) == :blue and player.hue_at(10, -1.2) == :brown

  // A wall parts two green ponds, and the flats are bare clay.
  expect [2.5, 2.95].map(y => player.hue_at(10.3, F32(y))) == [:green, :brown]
  expect player.hue_at(14.5, 9.5) == :brown

  // The mill's door, the hut's roof and the jetty.
  expect player.hue_at(1.35, -1.15) == :blue and player.hue_at(20.8, -2.6) == :red
  expect player.hue_at(-3.2, -1.7) == :brown

  // Flamingos wade in the green brine.
  expect player.sees_near(8.5, 1.2, :pink)

  // Sea lavender flowers on the marsh.
  expect List.filled_by(40, k => player.hue_at(6.5 + F32(k) / 20, -3.4)).has(:blue)
}

test "night falls with lamps, and the storm that was forecast dissolves the salt" {
  set_time_limit(15m)
  player = Player()
  expect player.tab.texts(css(".date")) == ["Day 1, 08:00"]
  player.tab.click("Fast forward")
  wait(8s)
  player.tab.click("Pause")
  player.look()
  expect player.tab.texts(css(".date")) == ["Day 2, 00:00"]
  expect player.tab.texts(css(".forecast .sr-only"))[4] == "Storm"
  expect 40 < player.color_at(9.5, 10).r < 100

  // Left alone, the crew stands by the hut, and the ponds dry out until the storm.
  player.tab.click("Crew")
  player.tab.click("Fast forward")
  wait(48s)
  player.look()
  expect player.color_at(19.8, -1.4).r > player.color_at(17.7, -1.3).r + 50

  wait(5s)
  player.look()
  expect player.hue_at(18.5, 4.5) == :brown  // Bitter salts have stained the pan.
  player.point_at(18.5, 4.5)
  expect player.kilograms_settled("salt") > 7000 and player.kilograms_settled("bitter") > 1000

  wait(2500ms)
  player.look()
  expect player.tab.texts(css(".date")) == ["Day 6, 16:00"]
  expect player.hue_at(18, 9.5) == :blue
  expect player.kilograms_settled("salt") < 3000 and player.kilograms_settled("bitter") == 0

  // Out on the dark sea, only a streak of rain is this pale.
  expect List.filled_by(80, k => player.color_at(-4.3, F32(k) / 7).r).any(red => red > 110)
}

// The works as the crew has them at 01:00 on day 2.
fn in_the_small_hours() -> World {
  var world = World(1)
  run_until(edit world, ticks_a_day + ticks_an_hour)
  world
}

test "at night, peach brine isn't gray, pink brine isn't wine, and a clean heap is white" {
  set_time_limit(15m)
  player = Player.paused(in_the_small_hours())
  player.look()
  expect player.tab.texts(css(".date")) == ["Day 2, 01:00"]
  (peach, pink) = (player.color_at(14, 1.5), player.color_at(18, 1.5))
  expect peach.r > 200 and peach.r > peach.b + 60
  expect pink.r > 200 and player.hue_at(18, 1.5) == :pink
  expect player.hue_at(6.8, -2) == :white
}

test "in any light, strong brine and heaps look as they do at noon, though the land grows dark" {
  set_time_limit(15m)
  world = in_the_small_hours()
  text = saved.write(world, :paused)

  // These are brines from peach to deep pink, and a gray heap and a white one.
  telling = [(14.5, 1.5), (3.5, 9.5), (17.5, 7), (18, 1.5), (18.5, 4.5), (5.15, -2), (6.8, -2)]
  var at_noon = List<[Int; 3]>(), clay_at_noon = 0

  // After the noon come a dawn, a dusk, a twilight, a night and the storm. Only the clock differs.
  for (day, hour, is_dark) in [
    (0, 12, false), (1, 5, false), (0, 19, false), (0, 21, false), (1, 1, true), (5, 15, true),
  ] {
    later = day * ticks_a_day + hour * ticks_an_hour - world.works.ticks
    player = Player.with_saved(add_to(text, "works", "ticks", later))
    player.look()
    colors = telling.map(((x, y)) => player.color_round(F32(x), F32(y)))
    clay = player.color_round(9.5, 10)[0]
    player.tab.close()
    if at_noon.is_empty() { (at_noon, clay_at_noon) = (colors, clay) }

    strays = List
      .filled_by(telling.size, k => k)
      .filter(k => any part in 0..3 { (colors[k][part] - at_noon[k][part]).abs() > 28 })
    expect (hour, strays.map(k => telling[k])) == (hour, [])
    expect (hour, clay * 4 < clay_at_noon * 3) == (hour, is_dark)
  }
}

test "a promised heap has a flag, by day or night and either way up, until it's taken back" {
  set_time_limit(15m)
  (width, height, pennant, is_night) =
    each((680, 500, (7.1, -2.7), false), (390, 780, (6.4, -2.65), true))
  player = Player.paused(
    if is_night { in_the_small_hours() } else { World(1) },
    width: width,
    height: height,
  )
  (x, y) = (F32(pennant.0), F32(pennant.1))
  for is_flagged in [true, false] {
    player.click_heap(2)
    player.look()
    color = player.color_at(x, y)
    expect (color.b > 200 and color.r < 90) == is_flagged
    expect player.heap_labels().has("97.06%")
  }
}

test "a carried heap follows the pointer and rings its target, which then takes the blend's color" {
  set_time_limit(15m)
  player = Player.paused(World(1))
  player.point_at_heap(2)
  player.tab.pointer_down()
  player.point_at(12, -1.5)
  player.look()
  expect player.hue_at(11.9, -2) == :white and player.hue_at(6.8, -2) == :white
  expect not player.sees_near(3.6, -0.75, :white)
  amber = player.color_round(3.5, -2)

  player.point_at_heap(0)
  player.look()
  expect player.hue_at(11.9, -2) == :brown and player.sees_near(3.6, -0.75, :white)

  player.tab.pointer_up()
  player.look()
  expect player.hue_at(6.8, -2) == :brown and not player.sees_near(3.6, -0.75, :white)
  expect player.color_round(3.5, -2)[2] > amber[2] + 15
}

test "the picture comes back after the GPU is lost" {
  set_time_limit(15m)
  player = Player(width: 400, height: 300)
  player.tab.lose_gpu(missing_for: 1s)
  wait(3s)
  player.look()
  expect player.hue_at(7.7, 1.5) == :green
}

test "a browser with no GPU is told so" {
  expect open_tab("/").is_visible("This page needs WebGPU.")
}
