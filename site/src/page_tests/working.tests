// Working the ponds, with the tools or by the crew.
import test_tabs { css, wait }
import ../rules/minerals { Minerals }
import ../rules/ponds { Survey }
import ../testing/player { Player }
import ../world { World }

with test_tabs

// The labels of the heaps that the yard begins with, which plan.tests works out from the rules.
const first_labels: List<Text> = ["75.00%", "84.43%", "97.06%"]

// The share of salt, by long division, and without the page's own code for it.
fn share_of_salt(pile: Minerals) -> Text {
  weight = pile.chalk + pile.salt + pile.bitter
  "{pile.salt * 100 / weight}.{pile.salt * 1000 / weight % 10}{pile.salt * 10_000 / weight % 10}%"
}

// ## The tools

test "a click swings a gate open, and the sea fills the pond behind it" {
  set_time_limit(15m)
  player = Player()
  player.look()
  expect player.hue_at(0, 4.4) == :red and player.hue_at(2.5, 4.5) != :blue

  player.click(0.3, 4.5)
  wait(1s)
  player.look()
  expect player.hue_at(0, 4.4) != :red

  wait(12s)
  player.look()
  expect player.hue_at(0, 4.4) == :red and player.hue_at(2.5, 4.5) == :blue
}

test "a drained pan is white with salt, which a rake moves to a heap that shows its purity" {
  set_time_limit(15m)
  player = Player()
  at_first = player.read_ledger()
  player.click(20, 1.5)
  wait(500ms)
  player.look()
  expect player.sees_near(20.75, 1.5, :pink)  // The brine gushes into the ditch.

  wait(5250ms)
  player.look()
  expect player.hue_at(18, 1.5) == :white

  // The first three heaps are stained by bitter salts, by chalk and by neither.
  heap_hues = [3.5, 5.15, 6.8, 8.45].map(x => player.hue_at(F32(x), -2))
  expect heap_hues == [:brown, :gray, :white, :brown]
  expect player.color_at(3.5, -2).b + 40 < player.color_at(5.15, -2).b

  unraked = player.read_ledger()
  player.tab.click("Rake")
  player.drag([(16.5, 0.5), (19.5, 0.5), (19.5, 1.5), (16.5, 1.5), (16.5, 2.5), (19.5, 2.5)])
  expect player.tab.texts(css(".gauge small")) == ["0 kg settled"; 3]
  raked = player.read_ledger()
  wait(750ms)
  player.look()
  expect player.sees_near(12.5, -2, :white)  // The grains are in the air over the yard.

  wait(1s)
  player.look()
  expect not player.sees_near(12.5, -2, :white)
  expect player.hue_at(18, 1.5) == :brown and player.hue_at(8.45, -2) == :white

  // The heap is the crust that left the ground, and flower of salt fetches a coin for 10 kg.
  lifted = Minerals.by(it => unraked["In crusts"].grams(it) - raked["In crusts"].grams(it))
  (kilograms, share) = (lifted.weight() / 1000, share_of_salt(lifted))
  expect raked["In heaps"] == unraked["In heaps"].plus(lifted)
  expect player.heap_labels() == first_labels + [share]
  expect player.tab.is_visible(
    "You raked {kilograms.with_commas()} kg, {share} pure. Flower of salt, worth {kilograms / 10} coins. It's {share} salt and suits the salt order."
  )

  // This pan's 210 tonnes of seawater had 6,300 kg of salt. What didn't drain away has been raked,
  // but for a film of brine, which holds 288 kg if it's a whole millimeter deep.
  drained = raked["Back in the sea"].salt - at_first["Back in the sea"].salt
  expect 0 <= 6_300_000 - drained - lifted.salt < 288_000
}

test "a wall is marked out during a drag, built at its end, and can be given a gate or dug away" {
  set_time_limit(15m)
  player = Player()
  expect player.tab.is_visible("Wall in ponds of your own here")
  player.tab.click("Wall")
  player.point_at(14, 8)
  player.tab.pointer_down()
  player.point_at(14, 11)
  player.look()
  expect player.hue_at(14, 9.4) == :white and player.hue_at(14, 10.4) == :white

  player.tab.pointer_up()
  player.tab.click("Gate")
  player.click(14, 9.5)
  player.look()
  expect not player.tab.is_visible("Wall in ponds of your own here")
  expect player.hue_at(14, 9.4) == :red
  expect player.color_at(14, 10.5).g > player.color_at(13.5, 10.5).g + 15

  player.tab.click("Dig")
  player.point_at(14, 10.5)
  player.look()
  expect player.hue_at(14, 10.4) == :red

  player.click(14, 10.5)
  player.tab.click("Tend")
  player.look()
  expect player.hue_at(14, 10.4) == :brown
  expect player.color_at(14, 10.5).g <= player.color_at(13.5, 10.5).g + 15
}

test "Dig doesn't mark the dike, but for a gate in it" {
  set_time_limit(15m)
  player = Player()
  player.tab.click("Pause")
  player.tab.click("Dig")
  player.point_at(12.5, 0)
  player.look()
  expect player.hue_at(12.5, -0.05) == :brown

  // The gate's own red is darker than the mark's.
  expect player.color_at(20, 1.5).r < 230
  player.point_at(20, 0)
  player.tab.pointer_down()
  player.point_at(20, 3)
  player.look()
  expect player.color_at(20, 1.5).r > 230
  expect player.hue_at(20, 0.5) == :brown and player.hue_at(20, 2.5) == :brown
}

// ## The crew and its hints

// The crust that the crew lifts from each pan in the first ticks, going by what vanishes from the
// ground. The first day is always sunny, so any seed will do.
fn lifted_by_crew(ticks: Int) -> List<Minerals> {
  var world = World(1), by_pond = Map<Int, Minerals>()
  ponds = Survey(world.works).pond_by_plot
  for _ in 0..ticks {
    before = copy world.works.stock.plots
    world.advance(0.05)
    for id, plot in before {
      if world.works.stock.plots[id].crust.salt + 10_000 > plot.crust.salt { continue }
      by_pond[ponds[id]] = plot.crust.plus(by_pond.get(ponds[id]) else Minerals {})
    }
  }

  by_pond.values()
}

test "the crew rakes heaps for the boat, stands still in a pause, and gives way to the player" {
  set_time_limit(15m)
  player = Player()
  player.tab.click("Pause")
  wait(5s)
  player.look()
  expect player.sees_near(-3.4, 3.3, :red)  // The boat is under sail.
  expect player.hue_at(15, -0.45) == :blue and player.hue_at(15, -0.82) == :yellow

  player.tab.click("Fast forward")
  wait(5s)
  player.look()
  expect player.hue_at(15, -0.82) != :yellow
  expect player.tab.is_checked("Crew")

  // One heap has been raked and another begun, and the boat at the jetty has bought the oldest.
  // There was a frame of 5 ticks before the pause, and there have been 21 quick ones of 20 since.
  lifted = lifted_by_crew(5 + 21 * 20)
  expect lifted.size == 2
  expect player.heap_labels() == first_labels[1..] + lifted.map(share_of_salt)
  expect player.tab.texts(css(".coins")) == ["26 coins"]
  expect player.hue_at(-2.1, -0.85) == :brown and player.hue_at(-3.08, -1) == :brown

  player.click(0, 1.5)
  expect not player.tab.is_checked("Crew")
}

test "a player who works alone is shown what's due, until it's done" {
  set_time_limit(15m)
  player = Player()
  expect player.tab.count(css(".hint")) == 0
  player.tab.click("Crew")
  wait(1s)
  expect player.tab.texts(css(".hint")) == ["Drain", "Fill"]
  expect player.distance_to(css(".hint", text: "Drain"), 20, 0.5) < 0.5
  expect player.distance_to(css(".heap-label", text: first_labels[1]), 5.26, -1.1) < 0.5

  player.click(20, 1.5)
  wait(6s)
  expect player.tab.texts(css(".hint")) == ["Fill", "Rake the salt"]
}

test "a sea gate that's open while its pond runs into the next has a hint to shut it" {
  set_time_limit(15m)
  player = Player.paused(World(1), width: 1280, height: 720)
  player.click(0, 1.5)
  player.click(7, 2.5)
  expect player.tab.texts(css(".hint")) == ["Shut", "Drain", "Fill"]
  expect player.distance_to(css(".hint", text: "Shut"), 0, 1.5) < 1.1
}
