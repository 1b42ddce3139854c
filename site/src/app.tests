import test_tabs { css, open_tab, wait }
import ./rules/minerals { Minerals }
import ./rules/ponds { Survey }
import ./rules/weather { ticks_a_day, ticks_an_hour }
import ./saved
import ./testing/player { Player }
import ./testing/saves { add_to }
import ./testing/worlds { run_until }
import ./world { World }

with test_tabs

// The labels of the heaps that the yard begins with, which plan.tests works out from the rules.
const first_labels: List<Text> = ["75.00%", "84.43%", "97.06%"]

// The share of salt, by long division, and without the page's own code for it.
fn share_of_salt(pile: Minerals) -> Text {
  weight = pile.chalk + pile.salt + pile.bitter
  "{pile.salt * 100 / weight}.{pile.salt * 1000 / weight % 10}{pile.salt * 10_000 / weight % 10}%"
}

// The crust that the crew lifts from each pan in the first ticks, going by what vanishes from the
// ground. The first day is always sunny, so any seed will do.
fn lifted_by_crew(ticks: Int) -> List<Minerals> {
  var world = World(1), by_pond = Map<Int, Minerals>()
  ponds = Survey(world.works).pond_by_plot
  for _ in 0..ticks {
    before = copy world.works.stock.plots
    world.advance(0.05)
    for id, plot in before {
      if world.works.stock.plots[id].crust.salt + 10_000 > plot.crust.salt { continue }
      by_pond[ponds[id]] = plot.crust.plus(by_pond.get(ponds[id]) else Minerals {})
    }
  }

  by_pond.values()
}

test "the ponds go from blue through green to pink, between the sea and the yard" {
  set_time_limit(15m)
  player = Player()
  player.look()
  expect [2.5, 7.7, 18.7].map(x => player.hue_at(F32(x), 1.5)) == [:blue, :green, :pink]
  expect player.hue_at(-3.5, 6) == :blue and player.hue_at(10, -1.2) == :brown

  // A wall parts two green ponds, and the flats are bare clay.
  expect [2.5, 2.95].map(y => player.hue_at(10.3, F32(y))) == [:green, :brown]
  expect player.hue_at(14.5, 9.5) == :brown

  // The mill's door, the hut's roof and the jetty.
  expect player.hue_at(1.35, -1.15) == :blue and player.hue_at(20.8, -2.6) == :red
  expect player.hue_at(-3.2, -1.7) == :brown

  // Flamingos wade in the green brine.
  expect player.sees_near(8.5, 1.2, :pink)

  // Sea lavender flowers on the marsh.
  expect List.filled_by(40, k => player.hue_at(6.5 + F32(k) / 20, -3.4)).has(:blue)
}

test "a click swings a gate open, and the sea fills the pond behind it" {
  set_time_limit(15m)
  player = Player()
  player.look()
  expect player.hue_at(0, 4.4) == :red and player.hue_at(2.5, 4.5) != :blue

  player.click(0.3, 4.5)
  wait(1s)
  player.look()
  expect player.hue_at(0, 4.4) != :red

  wait(12s)
  player.look()
  expect player.hue_at(0, 4.4) == :red and player.hue_at(2.5, 4.5) == :blue
}

test "a drained pan is white with salt, which a rake moves to a heap that shows its purity" {
  set_time_limit(15m)
  player = Player()
  at_first = player.read_ledger()
  player.click(20, 1.5)
  wait(500ms)
  player.look()
  expect player.sees_near(20.75, 1.5, :pink)  // The brine gushes into the ditch.

  wait(5250ms)
  player.look()
  expect player.hue_at(18, 1.5) == :white

  // The first three heaps are stained by bitter salts, by chalk and by neither.
  heap_hues = [3.5, 5.15, 6.8, 8.45].map(x => player.hue_at(F32(x), -2))
  expect heap_hues == [:brown, :gray, :white, :brown]
  expect player.color_at(3.5, -2).b + 40 < player.color_at(5.15, -2).b

  unraked = player.read_ledger()
  player.tab.click("Rake")
  player.drag([(16.5, 0.5), (19.5, 0.5), (19.5, 1.5), (16.5, 1.5), (16.5, 2.5), (19.5, 2.5)])
  expect player.tab.texts(css(".gauge small")) == ["0 kg settled"; 3]
  raked = player.read_ledger()
  wait(750ms)
  player.look()
  expect player.sees_near(12.5, -2, :white)  // The grains are in the air over the yard.

  wait(1s)
  player.look()
  expect not player.sees_near(12.5, -2, :white)
  expect player.hue_at(18, 1.5) == :brown and player.hue_at(8.45, -2) == :white

  // The heap is the crust that left the ground, and flower of salt fetches a coin for 10 kg.
  lifted = Minerals.by(it => unraked["In crusts"].grams(it) - raked["In crusts"].grams(it))
  (kilograms, share) = (lifted.weight() / 1000, share_of_salt(lifted))
  expect raked["In heaps"] == unraked["In heaps"].plus(lifted)
  expect player.heap_labels() == first_labels + [share]
  expect player.tab.is_visible(
    "You raked {kilograms.with_commas()} kg, {share} pure. Flower of salt, worth {kilograms / 10} coins. It's {share} salt and suits the salt order."
  )

  // This pan's 210 tonnes of seawater had 6,300 kg of salt. What didn't drain away has been raked,
  // but for a film of brine, which holds 288 kg if it's a whole millimeter deep.
  drained = raked["Back in the sea"].salt - at_first["Back in the sea"].salt
  expect 0 <= 6_300_000 - drained - lifted.salt < 288_000
}

test "a wall is marked out during a drag, built at its end, and can be given a gate or dug away" {
  set_time_limit(15m)
  player = Player()
  expect player.tab.is_visible("Wall in ponds of your own here")
  player.tab.click("Wall")
  player.point_at(14, 8)
  player.tab.pointer_down()
  player.point_at(14, 11)
  player.look()
  expect player.hue_at(14, 9.4) == :white and player.hue_at(14, 10.4) == :white

  player.tab.pointer_up()
  player.tab.click("Gate")
  player.click(14, 9.5)
  player.look()
  expect not player.tab.is_visible("Wall in ponds of your own here")
  expect player.hue_at(14, 9.4) == :red
  expect player.color_at(14, 10.5).g > player.color_at(13.5, 10.5).g + 15

  player.tab.click("Dig")
  player.point_at(14, 10.5)
  player.look()
  expect player.hue_at(14, 10.4) == :red

  player.click(14, 10.5)
  player.tab.click("Tend")
  player.look()
  expect player.hue_at(14, 10.4) == :brown
  expect player.color_at(14, 10.5).g <= player.color_at(13.5, 10.5).g + 15
}

test "Dig doesn't mark the dike, but for a gate in it" {
  set_time_limit(15m)
  player = Player()
  player.tab.click("Pause")
  player.tab.click("Dig")
  player.point_at(12.5, 0)
  player.look()
  expect player.hue_at(12.5, -0.05) == :brown

  // The gate's own red is darker than the mark's.
  expect player.color_at(20, 1.5).r < 230
  player.point_at(20, 0)
  player.tab.pointer_down()
  player.point_at(20, 3)
  player.look()
  expect player.color_at(20, 1.5).r > 230
  expect player.hue_at(20, 0.5) == :brown and player.hue_at(20, 2.5) == :brown
}

test "the crew rakes heaps for the boat, stands still in a pause, and gives way to the player" {
  set_time_limit(15m)
  player = Player()
  player.tab.click("Pause")
  wait(5s)
  player.look()
  expect player.sees_near(-3.4, 3.3, :red)  // The boat is under sail.
  expect player.hue_at(15, -0.45) == :blue and player.hue_at(15, -0.82) == :yellow

  player.tab.click("Fast forward")
  wait(5s)
  player.look()
  expect player.hue_at(15, -0.82) != :yellow
  expect player.tab.is_checked("Crew")

  // One heap has been raked and another begun, and the boat at the jetty has bought the oldest.
  // There was a frame of 5 ticks before the pause, and there have been 21 quick ones of 20 since.
  lifted = lifted_by_crew(5 + 21 * 20)
  expect lifted.size == 2
  expect player.heap_labels() == first_labels[1..] + lifted.map(share_of_salt)
  expect player.tab.texts(css(".coins")) == ["26 coins"]
  expect player.hue_at(-2.1, -0.85) == :brown and player.hue_at(-3.08, -1) == :brown

  player.click(0, 1.5)
  expect not player.tab.is_checked("Crew")
}

test "night falls with lamps, and the storm that was forecast dissolves the salt" {
  set_time_limit(15m)
  player = Player()
  expect player.tab.texts(css(".date")) == ["Day 1, 08:00"]
  player.tab.click("Fast forward")
  wait(8s)
  player.tab.click("Pause")
  player.look()
  expect player.tab.texts(css(".date")) == ["Day 2, 00:00"]
  expect player.tab.texts(css(".forecast .sr-only"))[4] == "Storm"
  expect 40 < player.color_at(9.5, 10).r < 100

  // Left alone, the crew stands by the hut, and the ponds dry out until the storm.
  player.tab.click("Crew")
  player.tab.click("Fast forward")
  wait(48s)
  player.look()
  expect player.color_at(19.8, -1.4).r > player.color_at(17.7, -1.3).r + 50

  wait(5s)
  player.look()
  expect player.hue_at(18.5, 4.5) == :brown  // Bitter salts have stained the pan.
  player.point_at(18.5, 4.5)
  expect player.kilograms_settled("salt") > 7000 and player.kilograms_settled("bitter") > 1000

  wait(2500ms)
  player.look()
  expect player.tab.texts(css(".date")) == ["Day 6, 16:00"]
  expect player.hue_at(18, 9.5) == :blue
  expect player.kilograms_settled("salt") < 3000 and player.kilograms_settled("bitter") == 0

  // Out on the dark sea, only a streak of rain is this pale.
  expect List.filled_by(80, k => player.color_at(-4.3, F32(k) / 7).r).any(red => red > 110)
}

// The works as the crew has them at 01:00 on day 2.
fn in_the_small_hours() -> World {
  var world = World(1)
  run_until(edit world, ticks_a_day + ticks_an_hour)
  world
}

test "at night, peach brine isn't gray, pink brine isn't wine, and a clean heap is white" {
  set_time_limit(15m)
  player = Player.paused(in_the_small_hours())
  player.look()
  expect player.tab.texts(css(".date")) == ["Day 2, 01:00"]
  (peach, pink) = (player.color_at(14, 1.5), player.color_at(18, 1.5))
  expect peach.r > 200 and peach.r > peach.b + 60
  expect pink.r > 200 and player.hue_at(18, 1.5) == :pink
  expect player.hue_at(6.8, -2) == :white
}

test "in any light, strong brine and heaps look as they do at noon, though the land grows dark" {
  set_time_limit(15m)
  world = in_the_small_hours()
  text = saved.write(world, :paused)

  // These are brines from peach to deep pink, and a gray heap and a white one.
  telling = [(14.5, 1.5), (3.5, 9.5), (17.5, 7), (18, 1.5), (18.5, 4.5), (5.15, -2), (6.8, -2)]
  var at_noon = List<[Int; 3]>(), clay_at_noon = 0

  // After the noon come a dawn, a dusk, a twilight, a night and the storm. Only the clock differs.
  for (day, hour, is_dark) in [
    (0, 12, false), (1, 5, false), (0, 19, false), (0, 21, false), (1, 1, true), (5, 15, true),
  ] {
    later = day * ticks_a_day + hour * ticks_an_hour - world.works.ticks
    player = Player.with_saved(add_to(text, "works", "ticks", later))
    player.look()
    colors = telling.map(((x, y)) => player.color_round(F32(x), F32(y)))
    clay = player.color_round(9.5, 10)[0]
    player.tab.close()
    if at_noon.is_empty() { (at_noon, clay_at_noon) = (colors, clay) }

    strays = List
      .filled_by(telling.size, k => k)
      .filter(k => any part in 0..3 { (colors[k][part] - at_noon[k][part]).abs() > 28 })
    expect (hour, strays.map(k => telling[k])) == (hour, [])
    expect (hour, clay * 4 < clay_at_noon * 3) == (hour, is_dark)
  }
}

test "a promised heap has a flag, by day or night and either way up, until it's taken back" {
  set_time_limit(15m)
  (width, height, pennant, is_night) =
    each((680, 500, (7.1, -2.7), false), (390, 780, (6.4, -2.65), true))
  player = Player.paused(
    if is_night { in_the_small_hours() } else { World(1) },
    width: width,
    height: height,
  )
  (x, y) = (F32(pennant.0), F32(pennant.1))
  for is_flagged in [true, false] {
    player.click_heap(2)
    player.look()
    color = player.color_at(x, y)
    expect (color.b > 200 and color.r < 90) == is_flagged
    expect player.heap_labels().has("97.06%")
  }
}

test "a carried heap follows the pointer and rings its target, which then takes the blend's color" {
  set_time_limit(15m)
  player = Player.paused(World(1))
  player.point_at_heap(2)
  player.tab.pointer_down()
  player.point_at(12, -1.5)
  player.look()
  expect player.hue_at(11.9, -2) == :white and player.hue_at(6.8, -2) == :white
  expect not player.sees_near(3.6, -0.75, :white)
  amber = player.color_round(3.5, -2)

  player.point_at_heap(0)
  player.look()
  expect player.hue_at(11.9, -2) == :brown and player.sees_near(3.6, -0.75, :white)

  player.tab.pointer_up()
  player.look()
  expect player.hue_at(6.8, -2) == :brown and not player.sees_near(3.6, -0.75, :white)
  expect player.color_round(3.5, -2)[2] > amber[2] + 15
}

test "the card reads out the pond or the heap under the pointer" {
  set_time_limit(15m)
  player = Player()
  player.tab.click("Pause")

  // This heap is all that was in 130 tonnes of seawater.
  player.point_at(3.6, -1.3)
  expect player.tab.texts(css(".gauge small")) == ["520 kg", "3,900 kg", "780 kg"]
  expect player.tab.texts(css(".inspector h2, .verdict"))
    == ["Road salt", "75.00% pure, worth 26 coins."]

  // This pond has dried from 140 mm to just under 41, so it's 3.4 times as strong as the sea.
  player.point_at(9.5, 1.5)
  expect player.tab.texts(css(".inspector h2")) == ["Chalk is settling"]
  percents = ["chalk", "salt", "bitter"].map(
    name => player.tab.attribute(css(".gauge-{name} > div"), "aria-valuenow")
  )
  expect percents == ["100", "43", "11"]

  for (x, y, state) in [
    (18, 1, "Salt is settling"), (3, 7, "Seawater"), (3, 4, "Drained"), (9, 9, "Bare clay"),
  ] {
    player.point_at(F32(x), F32(y))
    expect player.tab.texts(css(".inspector h2")) == [state]
  }
}

test "the north pan is turning bitter from the tick when bitter salts settle, and not before" {
  set_time_limit(15m)
  var world = World(1)
  world.set_crew_working(false)
  run_until(edit world, 885)
  world.advance(0.025)  // Each frame then ends well between two ticks.
  player = Player.paused(world)
  player.tab.set_frame_rate(20)
  wait(1s)
  player.point_at(18, 1.5)
  for tick in 885..=913 {
    title = player.tab.texts(css(".inspector h2"))[0]
    is_full = player.tab.attribute(css(".gauge-bitter > div"), "aria-valuenow") == "100"
    expect (player.saved_world().works.ticks, title, is_full)
      == (tick, if tick < 896 { "Salt is settling" } else { "Turning bitter" }, tick >= 896)

    player.tab.press("p")
    wait(50ms)
    player.tab.press("p")
  }
}

test "a player who works alone is shown what's due, until it's done" {
  set_time_limit(15m)
  player = Player()
  expect player.tab.count(css(".hint")) == 0
  player.tab.click("Crew")
  wait(1s)
  expect player.tab.texts(css(".hint")) == ["Drain", "Fill"]
  expect player.distance_to(css(".hint", text: "Drain"), 20, 0.5) < 0.5
  expect player.distance_to(css(".heap-label", text: first_labels[1]), 5.26, -1.1) < 0.5

  player.click(20, 1.5)
  wait(6s)
  expect player.tab.texts(css(".hint")) == ["Fill", "Rake the salt"]
}

test "the ledger adds up to the gram" {
  set_time_limit(15m)
  player = Player()
  player.tab.press("f")
  wait(7s)
  player.tab.click("Ledger")
  for column in 2..=4 {
    cells = player.tab.texts(css(".ledger tbody tr > :nth-child({column})"))
    grams = cells.filter_map(cell => cell.replace(",", "").to_int())
    expect grams.size == 6 and grams[..5].sum() == grams[5]

    // By now the boat has bought the heap of road salt that the yard began with.
    expect grams[3] == [520_000, 3_900_000, 780_000][column - 2]
  }
}

test "the picture comes back after the GPU is lost" {
  set_time_limit(15m)
  player = Player(width: 400, height: 300)
  player.tab.lose_gpu(missing_for: 1s)
  wait(3s)
  player.look()
  expect player.hue_at(7.7, 1.5) == :green
}

test "a browser with no GPU is told so" {
  expect open_tab("/").is_visible("This page needs WebGPU.")
}
