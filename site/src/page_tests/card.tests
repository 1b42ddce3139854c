// What the card says. Where it stands is in layout.tests.
import test_tabs { css, wait }
import ../testing/player { Player }
import ../testing/worlds { run_until, tick_at }
import ../world { World }

with test_tabs

test "the card reads out the pond or the heap under the pointer" {
  set_time_limit(15m)
  player = Player()
  player.tab.click("Pause")

  // This heap is all that was in 130 tonnes of seawater.
  player.point_at(3.6, -1.3)
  expect player.tab.texts(css(".gauge small")) == ["520 kg", "3,900 kg", "780 kg"]
  expect player.tab.texts(css(".inspector h2, .verdict"))
    == ["Road salt", "75.00% pure, worth 26 coins."]

  // This pond has dried from 140 mm to just under 41, so it's 3.4 times as strong as the sea.
  player.point_at(9.5, 1.5)
  expect player.tab.texts(css(".inspector h2")) == ["Chalk is settling"]
  percents = ["chalk", "salt", "bitter"].map(
    name => player.tab.attribute(css(".gauge-{name} > div"), "aria-valuenow")
  )
  expect percents == ["100", "43", "11"]

  for (x, y, state) in [
    (18, 1, "Salt is settling"), (3, 7, "Seawater"), (3, 4, "Drained"), (9, 9, "Bare clay"),
  ] {
    player.point_at(F32(x), F32(y))
    expect player.tab.texts(css(".inspector h2")) == [state]
  }
}

test "the north pan is turning bitter from the tick when bitter salts settle, and not before" {
  set_time_limit(15m)
  var world = World(1)
  world.set_crew_working(false)
  run_until(edit world, 885)
  world.advance(0.025)  // Each frame then ends well between two ticks.
  player = Player.paused(world)
  player.tab.set_frame_rate(20)
  wait(1s)
  player.point_at(18, 1.5)
  for tick in 885..=913 {
    title = player.tab.texts(css(".inspector h2"))[0]
    is_full = player.tab.attribute(css(".gauge-bitter > div"), "aria-valuenow") == "100"
    expect (player.saved_world().works.ticks, title, is_full)
      == (tick, if tick < 896 { "Salt is settling" } else { "Turning bitter" }, tick >= 896)

    player.tab.press("p")
    wait(50ms)
    player.tab.press("p")
  }
}

test "in the storm, the flats hold rainwater, and the north pan is back to brine" {
  set_time_limit(15m)
  var world = World(1)
  world.set_crew_working(false)
  run_until(edit world, tick_at(6, 16))
  player = Player.paused(world, width: 1280, height: 720)
  for (x, y, state) in [(13.5, 9.5, "Rainwater"), (18.0, 1.5, "Brine")] {
    player.point_at(F32(x), F32(y))
    expect player.tab.texts(css(".inspector h2")) == [state]
  }
}
