// What has been built round the works: the windmill that pumps the ditch, the salters' hut, and the
// planks of the jetty and the footbridge.
import math { tau }
import shading {
  Quad, Rgb, Rgba, Vec2, abs, direction, floor, fract, noise, rgb, sin, smoothstep, srgb, vec2,
  white,
}
import ./ink { Ink, Painted }
import ./shapes { to_box }
import ./stage { Stage }
import ./view { View }

const whitewash = srgb(0xfdf3e0)
const terracotta = srgb(0xd4593a)
const door_blue = srgb(0x2a6aa8)
const beam = srgb(0x5c3a24)
const driftwood = srgb(0xb08c64)
const candlelight = srgb(0xffe27a)

// The light on something round, at `across` from -1 on its left to 1 on its right.
fn rounding(across: F32, stage: Stage) -> Rgb {
  white.mix(
    rgb(0.55, 0.56, 0.68),
    smoothstep(-0.3, 0.9, across * stage.shadow.x + abs(across) * 0.2),
  )
}

pub data Mill { at: Vec2 }

pub fn mill(view: View) -> Mill { Mill { at: view.to_scene(vec2(1.35, -1.1)) } }

pub Mill is Painted {
  fn quad(self) -> Quad { Quad.square(@at - vec2(0, 1.1), 2) }

  fn color_at(self, in_scene: Vec2, stage: Stage) -> Rgba {
    var ink = Ink(in_scene - @at, stage)
    ink.cast_shadow(Vec2.zero(), 0.6, 1.7)

    // The tower is round, so its courses curve up at the sides.
    (across, height) = (ink.at.x / (0.52 - ink.at.y * 0.09), ink.at.y - ink.at.x * ink.at.x * 0.7)
    light = rounding(across, stage)
    stone = whitewash * light * (0.88 + noise(vec2(across * 4, height * 14)) * 0.12)
    ink.fill(max((abs(across) - 1) * 0.45, abs(height - 0.55) - 0.75), stone)
    ink.fill(
      max(1.25 - height, (abs(ink.at.x) * 1.45 + ink.at.y - 2.15) * 0.55),
      terracotta * light,
    )
    ink.fill(max(to_box(ink.at, vec2(0, 0.14)) - 0.13, -0.19 - ink.at.y), door_blue)
    for sail in 0..6 {
      paint_sail(edit ink, direction(stage.time * 0.7 + F32(sail) * tau / 6))
    }

    ink.disc(hub, 0.08, beam)
    ink.color
  }
}

const hub = vec2(0, 1.45)

fn paint_sail(edit ink: Ink, outward: Vec2) {
  (along, across) = ((ink.at - hub).dot(outward), (ink.at - hub).cross(outward))
  distance = max(abs(along - 0.75) - 0.45, max(-across, across - along * 0.3))
  ink.fill(distance - 0.02, beam)
  ink.fill(distance, whitewash * (0.88 + sin(along * 36) * 0.1))
  ink.line(hub, hub + outward * 1.28, 0.025, beam)
}

pub data Hut { at: Vec2 }

pub fn hut(view: View) -> Hut { Hut { at: view.to_scene(vec2(21, -1.6)) } }

pub Hut is Painted {
  fn quad(self) -> Quad { Quad.rectangle(@at - vec2(0, 0.6), vec2(3.8, 2.8), 0) }

  fn color_at(self, in_scene: Vec2, stage: Stage) -> Rgba {
    var ink = Ink(in_scene - @at, stage)
    at = ink.at
    ink.cast_shadow(vec2(0, 0.1), 1.05, 1)
    ink.box(vec2(0, 0.38), vec2(0.88, 0.4), whitewash * (1 - smoothstep(0.45, 0.7, at.y) * 0.4))
    ink.box(vec2(-0.4, 0.25), vec2(0.15, 0.27), door_blue)
    ink.box(vec2(0.35, 0.36), vec2(0.26, 0.13), door_blue)
    ink.box(vec2(0.35, 0.36), vec2(0.12, 0.12), (beam * 0.4).mix(candlelight, stage.night))

    tiles = 0.72 + sin(at.x * 42) * 0.1 + fract(at.y * -6) * 0.22 + noise(at * 7) * 0.25
    ink.fill(to_box(at - vec2(0, 1.02), vec2(1.25 - at.y * 0.34, 0.33)), terracotta * tiles)
    ink.box(vec2(0.45, 1.35), vec2(0.09, 0.19), whitewash)
    ink.box(vec2(0.45, 1.54), vec2(0.12, 0.03), beam)
    ink.color
  }
}

pub data Planks { from: Vec2, to: Vec2, half_width: F32 }

pub fn planks(view: View) -> List<Planks> {
  [
    Planks {
      from: view.to_scene(vec2(0.5, -1.7)),
      to: view.to_scene(vec2(-3.6, -1.7)),
      half_width: 0.28,
    },
    Planks {
      from: view.to_scene(vec2(19.95, -0.15)),
      to: view.to_scene(vec2(19.95, -0.85)),
      half_width: 0.2,
    },
  ]
}

pub Planks is Painted {
  fn quad(self) -> Quad { Quad.stroke(@from, @to, @half_width + 0.3) }

  fn color_at(self, in_scene: Vec2, stage: Stage) -> Rgba {
    var ink = Ink(in_scene, stage)
    back = (@to - @from).normalize_or_zero() * vec2(1, -1)
    at = (in_scene - (@from + @to) / 2).rotate(back)
    uneven = sin(floor(at.x * 6) * 12.9)
    half_size = vec2((@to - @from).length() / 2, @half_width + uneven * 0.02)
    ink.fill(to_box(at - vec2(0.05, 0.16).rotate(back), half_size), beam * 0.1, opacity: 0.55)
    gap = smoothstep(0.32, 0.5, abs(fract(at.x * 6) - 0.5))
    ink.fill(to_box(at, half_size), driftwood * (1 + uneven * 0.15 - gap * 0.55))
    ink.color
  }
}
