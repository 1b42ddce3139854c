// What grows wild on the marsh, and the stones on the beach.
import shading { Quad, Rgb, Rgba, Vec2, abs, noise, random, sin, smoothstep, srgb, vec2 }
import ./ink { Ink, Painted }
import ./shore
import ./stage { Stage }
import ./view { View, place_in_scene }

type Kind = rushes | lavender | saltbush | stone

const stem_green = srgb(0x49703c)
const stem_tip = srgb(0xe0dc94)
const blossom = srgb(0xb48ce8)
const leaf_shade = srgb(0x2f5a44)
const leaf_light = srgb(0x9cc078)
const pebble = srgb(0xb0a498)

// `luck` is a number from 0 to 1 that makes each one a little different.
pub data Plant { at: Vec2, kind: Kind, size: F32, luck: F32 }

// They're sown widely enough to fill a very wide or a very tall window.
const sown = List.filled_by(2600, number => sow(number)).filter_map(plant => plant)

fn sow(number: Int) -> Plant? {
  at = vec2(random(number * 3) * 36 - 3, random(number * 3 + 1) * 30 - 11)
  luck = random(number * 3 + 2)
  if shore.to_dike(at) < 0.85 or shore.to_yard(at) < 0.45 or at.x < -0.6 { return none }
  if at.x < 0.7 {
    return if luck < 0.4 { Plant { at, kind: :stone, size: 0.1 + luck * 0.4, luck } } else { none }
  }

  // Each kind keeps to its own drifts, with open turf between them.
  (thicket, flowers) = (noise(at * 0.45), noise(at * 0.5 + 40))
  if thicket * luck > 0.58 and min(shore.to_dike(at) - 1, shore.to_yard(at)) > 0.8 {
    return Plant { at, kind: :saltbush, size: 0.35 + random(-number) * 0.4, luck }
  }

  if thicket < 0.4 and flowers < 0.6 { return none }
  Plant { at, kind: if flowers < 0.6 { :rushes } else { :lavender }, size: 0.24 + luck * 0.2, luck }
}

// Plants never move, so they're placed and sorted from far to near as the page is built.
const in_wide_scene = placed(false)
const in_tall_scene = placed(true)

fn placed(is_turned: Bool) -> List<Plant> {
  sown
    .map(plant => Plant { ..plant, at: place_in_scene(plant.at, is_turned) })
    .sorted_by(plant => plant.at.y)
}

pub fn in_sight(view: View) -> List<Plant> {
  (first, last) = (view.camera.top_left - 1.5, view.camera.top_left + view.camera.size + 1.5)
  all = if view.is_turned { in_tall_scene } else { in_wide_scene }
  all.filter(plant => first.x < plant.at.x < last.x and first.y < plant.at.y < last.y)
}

pub Plant is Painted {
  fn quad(self) -> Quad {
    Quad.rectangle(@at - vec2(0, 0.45) * @size, vec2(3.4, 2.4) * @size, 0)
  }

  fn color_at(self, in_scene: Vec2, stage: Stage) -> Rgba {
    var ink = Ink(in_scene - @at, stage, size: @size)
    sway =
      sin(stage.time * 1.6 - @at.x * 0.7 + @luck) * (0.1 + stage.wind * 0.12) + stage.wind * 0.25
    if @kind is :saltbush | :stone {
      @paint_mound(edit ink, sway, stage)
    } else {
      @paint_tuft(edit ink, sway)
    }

    ink.color
  }
}

fn Plant.paint_tuft(self, edit ink: Ink, sway: F32) {
  color = stem_green.mix(stem_tip, smoothstep(0.2, 1.3 - @luck * 0.4, ink.at.y))
  for blade in 0..5 {
    spread = F32(blade) - 2
    tip = vec2(
      spread * 0.3 + sway,
      0.95 - abs(spread) * 0.14 + sin(@luck * 50 + spread * 2.3) * 0.17,
    )
    ink.line(vec2(spread * 0.07, 0), tip, 0.07 - ink.at.y * 0.045, color)
    if @kind == :lavender {
      ink.oval(tip, vec2(0.2, 0.13), blossom * (0.45 + tip.y * 0.65))
    }
  }
}

fn Plant.paint_mound(self, edit ink: Ink, sway: F32, stage: Stage) {
  is_stone = @kind == :stone
  at = ink.at - vec2(if is_stone { 0 } else { sway * ink.at.y * 0.3 }, 0.3)
  lumps = if is_stone {
    noise(at * 1.3 + @luck * 90)
  } else {
    noise(at * 3 + @luck * 90) * 0.7 + noise(at * 9) * 0.3
  }

  lit = smoothstep(-0.5, 1.2, at.y * 0.8 - at.x * stage.shadow.x * 0.6 + (lumps - 0.4) * 1.3)
  color = if is_stone { pebble * (0.45 + lit * 0.7) } else { leaf_shade.mix(leaf_light, lit) }
  ink.cast_shadow(Vec2.zero(), 1, 1)
  ink.fill(vec2(at.x, max(at.y, at.y * -1.8)).length() - 0.75 - lumps * 0.35, color)
}
