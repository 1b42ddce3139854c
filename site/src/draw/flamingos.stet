// The flamingos, wading and in flight.
import shading { Quad, Rgb, Rgba, Vec2, sin, smoothstep, srgb, vec2 }
import ../flock { Flock }
import ./ink { Ink, Painted }
import ./stage { Stage }
import ./view { View }

const plumage = srgb(0xffbcd0)
const wing_pink = srgb(0xf86e98)
const leg_red = srgb(0xd8486c)
const wing_tip = srgb(0x38202c)

// `at` is the place on the ground below it. `phase` keeps the birds out of step.
pub data Flamingo { at: Vec2, height: F32, facing: F32, phase: F32 }

pub fn all(flock: Flock, view: View) -> List<Flamingo> {
  unsorted = List.filled_by(flock.birds.size, number => {
    bird = flock.birds[number]
    facing: F32 = if view.turn(bird.heading).x < 0 { -1 } else { 1 }
    Flamingo { at: view.to_scene(bird.at), height: bird.height, facing, phase: F32(number) * 2.4 }
  })

  unsorted.sorted_by(flamingo => flamingo.at.y + flamingo.height * 9)
}

pub Flamingo is Painted {
  fn quad(self) -> Quad {
    Quad.rectangle(@at - vec2(0, 0.3 + @height / 2), vec2(1.4, 1.3 + @height), 0)
  }

  fn color_at(self, in_scene: Vec2, stage: Stage) -> Rgba {
    var ink = Ink(in_scene - @at, stage, facing: @facing)
    body = vec2(0, 0.34 + @height)
    ink.cast_shadow(Vec2.zero(), 0.13, 0.4)
    if @height > 0.12 {
      paint_flying(edit ink, body, sin(stage.time * 9 + @phase))
    } else {
      paint_wading(edit ink, body, smoothstep(-0.1, 0.5, sin(stage.time * 0.7 + @phase)))
    }

    ink.color
  }
}

// As `dip` goes from 0 to 1, the bird lowers its head to feed.
fn paint_wading(edit ink: Ink, body: Vec2, dip: F32) {
  (breast, bend) = (body + vec2(0.2, 0.06), vec2(0.12, 0.6).mix(vec2(0.3, 0.3), dip))
  head = vec2(0.18, 0.69).mix(vec2(0.33, 0.08), dip) + vec2(dip * (1 - dip) * 0.6, 0)
  ink.line(body, vec2(0.04, 0), 0.013, leg_red)
  ink.line(body - vec2(0.03, 0), vec2(-0.07, 0), 0.013, leg_red)
  ink.line(body, breast, 0.03, plumage)
  ink.line(breast, bend, 0.026, plumage)
  ink.line(bend, head, 0.026, plumage)
  ink.line(head, head + vec2(0.09 - dip * 0.1, -0.07), 0.02, wing_tip)
  ink.disc(head, 0.047, plumage)
  ink.oval(body, vec2(0.17, 0.1), plumage)
  ink.oval(body - vec2(0.07, 0.01), vec2(0.14, 0.058), wing_pink)
}

fn paint_flying(edit ink: Ink, body: Vec2, flap: F32) {
  paint_wing(edit ink, body, vec2(0.08, flap * 0.3 + 0.08), leg_red)
  ink.line(body, body - vec2(0.5, 0.04), 0.014, leg_red)
  ink.line(body + vec2(0.45, 0.02), body + vec2(0.52, -0.02), 0.018, wing_tip)
  ink.line(body, body + vec2(0.42, 0.02), 0.028, plumage)
  ink.disc(body + vec2(0.43, 0.02), 0.045, plumage)
  ink.oval(body, vec2(0.19, 0.075), plumage)
  paint_wing(edit ink, body, vec2(-0.14, flap * 0.4), wing_pink)
}

// A wing tapers to a black tip.
fn paint_wing(edit ink: Ink, root: Vec2, span: Vec2, color: Rgb) {
  along = (ink.at - root).length() / span.length()
  ink.line(
    root,
    root + span,
    0.085 - along * along * 0.07,
    color.mix(wing_tip, smoothstep(0.65, 0.72, along)),
  )
}
