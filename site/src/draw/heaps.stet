// The heaps in the yard, their flags, and the grains that fly to them from a rake.
import shading {
  Quad, Rgb, Rgba, Vec2, abs, noise, random, rgb, saturate, sin, smoothstep, srgb, vec2, white,
}
import ../boat
import ../hand { Hand }
import ../places
import ../rules/minerals { Minerals }
import ../scenery
import ../sight { radius_of, to_cone }
import ../world { World }
import ./hull { Hull }
import ./ink { Ink, Painted }
import ./palette
import ./shapes { dice }
import ./stage { Stage }
import ./view { View }

fn color_of(pile: Minerals) -> Rgb {
  palette.crust_color(F32(pile.chalk), F32(pile.salt), F32(pile.bitter))
}

pub data Cone { at: Vec2, radius: F32, color: Rgb }

pub fn cones(world: World, view: View) -> List<Cone> {
  var all = List<Cone>()
  for id, pile in world.works.stock.heaps {
    if pile.weight() == 0 { continue }
    radius = radius_of(id, world)
    all.push(Cone { at: view.to_scene(places.of_heap(id)), radius, color: color_of(pile) })
  }

  all
}

// The heaps that the boat has bought, each of which hops from the yard to the deck.
pub fn cargo(world: World, hull: Hull, view: View) -> List<Cone> {
  List.filled_by(world.boat.cargo.size, number => {
    load = world.boat.cargo[number]
    progress = smoothstep(0, boat.loading_seconds, world.boat.clock - load.loaded)
    below = view.to_scene(places.of_heap(load.from)).mix(hull.berth(number), progress)
    Cone {
      at: below - vec2(0, progress * (1 - progress) * 4),
      radius: 0.7 - progress * 0.42,
      color: color_of(load.heap),
    }
  })
}

// A small likeness of the heap that's being carried, just above the pointer.
pub fn in_hand(hand: Hand, world: World, view: View) -> List<Cone> {
  (some(held), some(at)) = (hand.carried(), hand.at) else return []
  if not world.yard.can_lift(held, world.works.stock) { return [] }
  color = color_of(world.works.stock.heaps[held.place])
  [Cone { at: view.to_scene(at) - vec2(0, 0.35), radius: 0.5, color }]
}

pub Cone is Painted {
  fn quad(self) -> Quad { Quad.rectangle(@at, vec2(5, 2.6) * @radius, 0) }

  fn color_at(self, in_scene: Vec2, stage: Stage) -> Rgba {
    var ink = Ink(in_scene - @at, stage, size: @radius)
    ink.cast_shadow(Vec2.zero(), 1.03, 1.5)
    paint_cone(edit ink, @color, stage)
    ink.color
  }
}

// Paints a heap whose radius is 1.
fn paint_cone(edit ink: Ink, color: Rgb, stage: Stage) {
  at = ink.at

  // Furrows run down from the peak, and the side that's away from the sun is blue with skylight.
  around = at.x / (abs(1.3 - at.y) + 0.05)
  furrows = noise(vec2(around * 9, at.y * 2))
  shade = smoothstep(-0.25, 0.55, around * stage.shadow.x * 1.3 + (furrows - 0.5) * 0.35)
  luck = dice(at * 24)
  glint = saturate(sin(stage.time * 1.5 + luck.y * 80)).powi(60) * smoothstep(0.8, 1, luck.x)
  lit = color.mix(color * rgb(0.58, 0.62, 0.76), shade) * (0.96 + luck.x * 0.1 + glint)
  ink.fill(to_cone(at) + furrows * 0.025, lit)
}

// Any tint would pass for an impurity, so a heap keeps nearly all of its light in the dark.
pub fn shine_at(in_scene: Vec2, all: [Cone], stage: Stage) -> F32 {
  var nearest: F32 = 1
  for cone in all {
    at = (in_scene - cone.at) * vec2(1, -1) / cone.radius
    if at.length_squared() < 2 { nearest = min(nearest, (to_cone(at) + 0.012) * cone.radius) }
  }

  stage.cover(nearest) * 0.95
}

const pole = srgb(0x50301c)
const bunting = srgb(0x1f5cf0)

// `at` is the foot of its pole.
pub data Flag { at: Vec2, facing: F32 }

// In a tall window another heap's label is just above each heap, so there a flag flies to the side.
pub fn flags(world: World, view: View) -> List<Flag> {
  world.yard.promised.map(id => {
    foot = view.to_scene(places.of_heap(id))
    if view.is_turned { return Flag { at: foot + vec2(-0.7, 0.2), facing: -1 } }
    Flag { at: foot - vec2(0, radius_of(id, world) * 0.3), facing: 1 }
  })
}

pub Flag is Painted {
  fn quad(self) -> Quad { Quad.square(@at + vec2(@facing * 0.3, -0.5), 0.7) }

  fn color_at(self, in_scene: Vec2, stage: Stage) -> Rgba {
    var ink = Ink(in_scene - @at, stage, facing: @facing)
    along = ink.at.x
    ripple = sin(along * 9 - stage.time * 6 + @at.x + @at.y)
    to_pennant = max(-along, abs(ink.at.y - 0.72 - ripple * along * 0.07) - (0.8 - along) * 0.34)
    ink.fill(max(to_pennant - 0.04, along - 0.85), white)
    ink.fill(to_pennant, bunting * (0.9 + ripple * 0.1))
    ink.line(Vec2.zero(), vec2(0, 1.02), 0.04, pole)
    ink.color
  }
}

pub data Grain { at: Vec2, radius: F32, color: Rgb }

const grains_in_a_toss = 16

pub fn grains(world: World, view: View) -> List<Grain> {
  var all = List<Grain>()
  for toss in world.yard.scenery.tosses {
    to = view.to_scene(places.of_heap(toss.to)) - vec2(0, 0.3)
    for k in 0..grains_in_a_toss {
      progress = toss.age / scenery.toss_seconds * 1.5 - F32(k) / grains_in_a_toss * 0.5
      if not 0 < progress < 1 { continue }
      scatter = vec2(random(toss.from * 99 + k), random(toss.from * 99 + k + 50)) - 0.5
      from = view.to_scene(places.of_plot(toss.from) + scatter * 0.9)
      lift = progress * (1 - progress) * (6 + scatter.x * 2)
      at = from.mix(to, progress) - vec2(0, lift)
      all.push(Grain { at, radius: 0.055 + scatter.y * 0.04, color: color_of(toss.crust) })
    }
  }

  all
}

pub Grain is Painted {
  fn quad(self) -> Quad { Quad.square(@at, @radius * 1.6) }

  fn color_at(self, in_scene: Vec2, stage: Stage) -> Rgba {
    var ink = Ink(in_scene - @at, stage, size: @radius)
    ink.disc(vec2(0.1, -0.25), 1, @color * 0.5)
    ink.disc(Vec2.zero(), 0.95, @color)
    ink.color
  }
}
