// The boat, under its red lateen sail.
import shading { Quad, Rgba, Vec2, abs, noise, saturate, sin, smoothstep, srgb, vec2, white }
import ../boat { Boat }
import ./ink { Ink, Painted }
import ./stage { Stage }

const planking = srgb(0xfaf0dc)
const stripe = srgb(0xf0b020)
const deck = srgb(0x9a6c44)
const spar = srgb(0x50301c)
const canvas = srgb(0xd84a2c)

// The sail is furled as `spread` falls to 0.
pub data Hull { at: Vec2, facing: F32, spread: F32 }

pub fn Hull.new(boat: Boat, stage: Stage) -> Hull {
  Hull {
    at: stage.view.to_scene(boat.at()) + vec2(0, sin(stage.time * 1.4) * 0.03),
    facing: if boat.is_leaving() == stage.view.is_turned { 1 } else { -1 },
    spread: saturate(boat.way_out() * 14),
  }
}

// Where a heap of the cargo stands on the deck.
pub fn Hull.berth(self, number: Int) -> Vec2 { @at + vec2(F32(number) * 0.36 - 0.54, -0.2) }

pub Hull is Painted {
  fn quad(self) -> Quad { Quad.square(@at - vec2(0, 0.8), 1.8) }

  fn color_at(self, in_scene: Vec2, stage: Stage) -> Rgba {
    var ink = Ink(in_scene - @at, stage, facing: @facing)
    wake =
      ((ink.at - vec2(0, -0.14)) / vec2(1.25, 0.33)).length() + noise(ink.at * 6 + stage.time) * 0.3
    ink.fill(-1, white, opacity: smoothstep(1.25, 0.95, wake) * (0.2 + @spread * 0.25))

    // The sheer rises toward the bow and the stern.
    height = ink.at.y - ink.at.x * ink.at.x * 0.2
    side = if abs(height - 0.02) < 0.045 { stripe } else { planking * (0.9 + height * 1.3) }
    ink.fill(
      max((((ink.at - vec2(0, 0.4)) / vec2(1.15, 0.62)).length() - 1) * 0.6, height - 0.13),
      side,
    )
    ink.fill(max(0.12 - height, ink.at.y - 0.36), deck)
    @paint_rig(edit ink)
    ink.color
  }
}

fn Hull.paint_rig(self, edit ink: Ink) {
  (tack, peak) = (vec2(1, 0.6), vec2(-0.6, 2.15))
  clew = tack.mix(peak, 0.6).mix(vec2(-0.9, 0.6), 0.08 + @spread * 0.92)
  from_yard = beyond(ink.at, tack, peak)
  distance = max(from_yard, max(beyond(ink.at, peak, clew), beyond(ink.at, clew, tack)))
  ink.line(vec2(0.1, 0.25), vec2(0.1, 1.65), 0.03, spar)
  ink.fill(distance, canvas * (0.8 - from_yard * 0.4 + sin(ink.at.x * 22 - ink.at.y * 4) * 0.06))
  ink.line(tack, peak, 0.025, spar)
}

// How far a point is to the right of the line between two others.
fn beyond(at: Vec2, from: Vec2, to: Vec2) -> F32 {
  (at - from).cross((to - from).normalize_or_zero())
}
