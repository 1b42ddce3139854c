// Flamingos. They feed on the shrimp that live in green brine, so they follow it from pond to pond.
import random { Rng }
import shading { Vec2, mix, saturate, vec2 }
import ./places
import ./rules/land { PlotId }
import ./rules/stock { Stock }

const bird_count = 9

// In plots a second.
const flying_speed: F32 = 2.6
const wading_speed: F32 = 0.2

// `height` is in plots. A bird stays put until its `patience` has run out, which is in seconds.
pub data Bird {
  at: Vec2,
  goal: Vec2,
  heading: Vec2 = vec2(1, 1),
  height: F32 = 0,
  is_flying: Bool = false,
  patience: F32 = 0,
}

pub type Flock { pub readonly birds: List<Bird>, rng: Rng }

pub fn Flock.new(seed: Int) -> Flock {
  var rng = random.new(seed), birds = List<Bird>()
  for number in 0..bird_count {
    at = vec2(8.5 + F32(number % 3) * 1.4, 1.5 + F32(number / 3) * 2) + scatter(edit rng) * 0.5
    birds.push(Bird { at, goal: at, heading: scatter(edit rng), patience: F32(number) })
  }

  Flock { birds, rng }
}

// A step from the middle of a plot that stays clear of its walls.
fn scatter(edit rng: Rng) -> Vec2 {
  (x, y) = rng.float32_pair()
  (vec2(x, y) - 0.5) * 0.55
}

fn has_shrimp(plot: PlotId, stock: Stock) -> Bool {
  brine = stock.plots[plot].brine
  brine.water > 12 * land.millimeter and 50 <= brine.strength() <= 210
}

pub fn Flock.advance(edit self, seconds: F32, stock: Stock) {
  for edit bird in @birds {
    bird.patience -= seconds
    if not bird.is_flying { bird.choose_goal(stock, edit @rng) }
    bird.move(seconds)
  }
}

// Puts up the birds that are near a place.
pub fn Flock.startle(edit self, at: Vec2, stock: Stock) {
  for edit bird in @birds {
    if not bird.is_flying and (bird.at - at).length() < 1.6 { bird.take_off(stock, edit @rng) }
  }
}

// A bird that finds no shrimp waits in the shallows of the sea, and looks again now and then.
fn Bird.choose_goal(edit self, stock: Stock, edit rng: Rng) {
  plot = places.plot_under(@at)
  if plot is some(id) and not has_shrimp(id, stock) { return @take_off(stock, edit rng) }
  if @patience > 0 { return }
  @patience = F32(rng.between(3, 9))
  if plot is some(id) {
    @goal = places.of_plot(id) + scatter(edit rng)
  } else {
    @take_off(stock, edit rng)
  }
}

fn Bird.take_off(edit self, stock: Stock, edit rng: Rng) {
  var feeding = List<Vec2>()
  for id in 0..land.plot_count {
    if has_shrimp(id, stock) and (places.of_plot(id) - @at).length() > 2 {
      feeding.push(places.of_plot(id))
    }
  }

  if feeding.is_empty() and @at.x < 0 { return }
  @goal = (rng.choice(feeding) else vec2(-0.9, F32(rng.below(land.rows)))) + scatter(edit rng)
  @is_flying = true
}

fn Bird.move(edit self, seconds: F32) {
  way = @goal - @at
  stride = seconds * (if @is_flying { flying_speed } else { wading_speed })
  @height =
    mix(@height, if @is_flying { min(way.length() * 0.5, 1.1) } else { 0 }, saturate(seconds * 4))
  if way.length() <= stride {
    (@at, @is_flying) = (@goal, false)
  } else {
    (@at, @heading) = (@at + way * (stride / way.length()), way)
  }
}
