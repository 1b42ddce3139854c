import test_tabs { open_tab, wait }
import ./player { Player }

with test_tabs

test "the ponds go from blue through green to pink, between the sea and the yard" {
  set_time_limit(3m)
  player = Player()
  player.look()
  expect [2.5, 9.5, 18.7].map(x => player.hue_at(F32(x), 1.5)) == [:blue, :green, :pink]
  expect player.hue_at(-3.5, 6) == :blue and player.hue_at(10, -1.2) == :brown

  // A wall parts two green ponds, and the flats are bare clay.
  expect [2.5, 2.95].map(y => player.hue_at(10.3, F32(y))) == [:green, :brown]
  expect player.hue_at(14.5, 9.5) == :brown
}

test "a click swings a gate open, and the sea fills the pond behind it" {
  set_time_limit(3m)
  player = Player()
  player.look()
  expect player.hue_at(0, 4.4) == :red and player.hue_at(2.5, 4.5) != :blue

  player.click(0.3, 4.5)
  wait(1s)
  player.look()
  expect player.hue_at(0, 4.4) != :red

  wait(12s)
  player.look()
  expect player.hue_at(0, 4.4) == :red and player.hue_at(2.5, 4.5) == :blue
}

test "the picture comes back after the GPU is lost" {
  set_time_limit(3m)
  player = Player(width: 400, height: 300)
  player.tab.lose_gpu(missing_for: 1s)
  wait(3s)
  player.look()
  expect player.hue_at(9.5, 1.5) == :green
}

test "a browser with no GPU is told so" {
  expect open_tab("/").is_visible("This page needs WebGPU.")
}
