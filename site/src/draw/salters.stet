// The salters, in their straw hats, each with a long wooden rake.
import shading { Quad, Rgb, Rgba, Vec2, abs, sin, srgb, vec2 }
import ../crew { Crew }
import ./ink { Ink, Painted }
import ./stage { Stage }
import ./view { View }

const shirts = [srgb(0x2848a8), srgb(0xd8402c), srgb(0x6a3a98), srgb(0x14706a)]
const trousers = srgb(0x38303a)
const skin = srgb(0xc8865a)
const straw = srgb(0xf8d868)
const wood = srgb(0x60381c)

// `swing` goes from -1 to 1 and back as the salter walks.
pub data Figure { at: Vec2, facing: F32, swing: F32, is_raking: Bool, shirt: Rgb }

pub fn all(crew: Crew, view: View) -> List<Figure> {
  List.filled_by(crew.salters.size, number => {
    salter = crew.salters[number]
    Figure {
      at: view.to_scene(salter.at) - vec2(0, 0.05),
      facing: view.turn(salter.facing).x,
      swing: if salter.is_walking() { sin(salter.walked * 6) } else { 0.3 },
      is_raking: salter.is_raking(),
      shirt: shirts[number % shirts.size],
    }
  })
}

pub Figure is Painted {
  fn quad(self) -> Quad { Quad.rectangle(@at - vec2(0, 0.3), vec2(2, 1.7), 0) }

  fn color_at(self, in_scene: Vec2, stage: Stage) -> Rgba {
    var ink = Ink(in_scene - @at, stage, facing: @facing)
    hip = vec2(0, 0.32 - abs(@swing) * 0.02)
    neck = hip + (if @is_raking { vec2(0.1, 0.2) } else { vec2(0.02, 0.23) })
    ink.cast_shadow(Vec2.zero(), 0.18, 0.7)
    ink.line(hip, vec2(@swing * 0.15, 0), 0.045, trousers)
    ink.line(hip, vec2(@swing * -0.15, 0), 0.045, trousers)
    ink.line(hip + vec2(0, 0.04), neck, 0.105, @shirt)
    ink.disc(neck + vec2(0.03, 0.15), 0.08, skin)
    ink.oval(neck + vec2(0.02, 0.2), vec2(0.21, 0.065), straw * 0.45)
    ink.oval(neck + vec2(0.02, 0.22), vec2(0.2, 0.06), straw)
    ink.oval(neck + vec2(0.02, 0.26), vec2(0.1, 0.075), straw)

    // The rake is pushed along the floor, or else carried over the shoulder.
    (butt, head) = if @is_raking {
      (vec2(@swing * 0.1 - 0.1, 0.56), vec2(@swing * 0.1 + 0.62, 0))
    } else {
      (vec2(0.32, 0.38), vec2(-0.48, 0.78))
    }

    ink.line(butt, head, 0.018, wood)
    ink.line(head - vec2(0.04, 0.1), head + vec2(0.04, 0.1), 0.028, wood)
    ink.line(neck - vec2(0, 0.03), butt.mix(head, 0.25), 0.035, skin)
    ink.color
  }
}
