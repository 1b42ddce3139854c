// Everything flat that lies outside the dike: the sea, the beach, the marsh, the yard and the
// ditch.
import shading { Rgb, Vec2, abs, exp, fract, noise, sin, smoothstep, srgb, vec2, white }
import ../rules/land
import ./shapes { caustics, mottle, to_box }
import ./stage { Stage }

const deep_sea = srgb(0x0a4390)
const open_sea = srgb(0x1274c4)
const shallows = srgb(0x4cc6d8)
const sand = srgb(0xf0dcae)
const wet_sand = srgb(0xc4ab7e)
const dry_grass = srgb(0xbdb877)
const lush_grass = srgb(0x7c9a63)
const samphire = srgb(0xa9806c)
const yard_clay = srgb(0x96705a)
const ditch_bank = srgb(0x66593a)
const ditch_water = srgb(0x3a7080)

const half_works = vec2(F32(land.columns), F32(land.rows)) / 2

pub fn to_dike(at: Vec2) -> F32 { to_box(at - half_works, half_works) }

pub fn to_yard(at: Vec2) -> F32 { to_box(at - vec2(10, -1.75), vec2(11.8, 0.3)) - 0.55 }

pub fn color_at(at: Vec2, stage: Stage) -> Rgb {
  inland = at.x - coast(at.y)
  swash = sin(stage.time * 0.88 + at.y * 0.6) * 0.07 + noise(at * 3) * 0.08
  wetness = stage.cover(inland - swash)
  dry = if wetness < 1 { ground(at, inland, stage) } else { sand }
  if wetness > 0 { dry.mix(sea(at, max(-inland, 0), stage.time), wetness) } else { dry }
}

// The sea comes right up to the dike, and a beach curves out on each side of it.
fn coast(y: F32) -> F32 {
  past_works = max(abs(y - half_works.y) - half_works.y + 0.4, 0)
  smoothstep(0, 2.6, past_works) * (-1.2 - noise(vec2(y * 0.5, 3)) * 0.6) - past_works * 0.12
}

fn sea(at: Vec2, offshore: F32, time: F32) -> Rgb {
  bed = mottle(at * 0.6)
  depth = offshore * (0.6 + bed * 0.8)
  water = shallows.mix(open_sea, smoothstep(0, 2.2, depth)).mix(deep_sea, smoothstep(1.5, 6, depth))
  shimmer = caustics(at * vec2(3.4, 2.2), time * 1.6) * (0.02 + exp(-depth * 0.7) * 0.16)

  // Each wave has a sharp front, and trails lace behind it as it rolls in.
  wave = fract(offshore * 0.55 + time * 0.14 + noise(at * 0.45) * 0.9 + bed * 0.25)
  crest = smoothstep(0, 0.04, wave) * exp(-wave * 5)
  lace = mottle(at * 4.5 + vec2(time * -0.3, time * 0.1))
  froth = crest * smoothstep(3.6, 0.6, offshore) * 0.75 + smoothstep(0.7, 0, offshore) * 0.5
  foam = smoothstep(0.8, 1.1, froth + lace)
  (water * (0.92 + crest * 0.3) + white * shimmer).mix(white, foam * 0.85)
}

fn ground(at: Vec2, inland: F32, stage: Stage) -> Rgb {
  (patches, grain) = (mottle(at * 0.7), mottle(at * 7))
  marsh = dry_grass
    .mix(lush_grass, smoothstep(0.3, 0.95, patches + grain * 0.3))
    .mix(samphire, smoothstep(0.75, 1.1, noise(at * 0.5 + 40) + grain * 0.4) * 0.6)
  beach = wet_sand.mix(sand, smoothstep(0.1, 0.45, inland))
  trodden = smoothstep(0.2, 0.08, to_yard(at) + (patches - 0.5) * 0.5 + grain * 0.25)
  earth = marsh
    .mix(yard(at, patches, grain), trodden)
    .mix(beach, smoothstep(3.1, 2.7, inland + patches * 1.6 + grain * 0.7))
  with_ditch(earth * (0.88 + grain * 0.24), at, grain, stage)
}

// Carts have worn ruts in the yard, and spilled salt has dusted it.
fn yard(at: Vec2, patches: F32, grain: F32) -> Rgb {
  rut = smoothstep(0.06, 0.01, abs(abs(at.y + 1.25 + patches * 0.25) - 0.16))
  dust = smoothstep(1.02, 1.5, patches + grain - abs(at.y + 1.9) * 0.2)
  (yard_clay * (0.85 + patches * 0.4 - rut * 0.22)).mix(sand, dust * 0.55)
}

fn with_ditch(earth: Rgb, at: Vec2, grain: F32, stage: Stage) -> Rgb {
  distance = vec2(max(1.5 - at.x, 0), max(to_dike(at) - 0.15, 0)).length() - 0.42 + grain * 0.06
  if distance > 0.2 { return earth }
  water = ditch_water * (0.75 - distance * 1.6 + caustics(at * 5, stage.time) * 0.35)
  earth.mix(ditch_bank, smoothstep(0.13, 0, distance)).mix(water, stage.cover(distance))
}
