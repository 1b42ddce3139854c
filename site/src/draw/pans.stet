// The inside of a pond, from the bottom up: clay, crust, brine and whatever floats on it.
import shading {
  Rgb, Vec2, abs, direction, exp, fract, mix, noise, saturate, sin, smoothstep, sqrt, srgb, vec2,
  white,
}
import ./palette
import ./shapes { caustics, dice, mottle, to_box }
import ./sky
import ./stage { Stage }
import ./tiles { Tile }

const high_clay = srgb(0xcfae7e)
const low_clay = srgb(0x9c7c68)
const chalk_bloom = srgb(0xe2d8bd)

// `to_rim` is the distance to the pond's edge, up to half a plot.
pub fn color_at(at: Vec2, tile: Tile, to_rim: F32, stage: Stage) -> Rgb {
  lumps = mottle(at * 1.7)
  rim = smoothstep(0.5, 0.08, to_rim)

  // The floor isn't quite flat, so the last of the water shrinks into puddles.
  wetness = smoothstep(0, 0.25, tile.depth - lumps * lumps * 2.5 - rim * 0.5)
  var color = crusted(clay(at, tile, lumps), at, tile, lumps + rim * 0.3)
  if wetness > 0 {
    color = color.mix(under_brine(color, at, tile, lumps, rim, stage), wetness)
  }

  if tile.salt > 0.5 {
    color = with_crystals(color, at.rotate(vec2(6.4, 2.8)), tile, lumps + rim * 0.4, stage)
    color = with_crystals(color, at.rotate(vec2(4.1, -5.7)), tile, lumps + rim * 0.4, stage)
  }

  if tile.bitter > 1 { color = with_needles(color, at, tile.bitter, stage) }
  color * (1 - smoothstep(0.09, 0.02, to_rim + lumps * 0.03) * 0.45)
}

// The share of its light that a pond keeps in the dark. Moonlight is blue, so weak brine needs
// little, but peach, pink and a crust of salt need most.
pub fn shine_of(tile: Tile) -> F32 {
  brine = smoothstep(0.3, 3, tile.depth) * mix(0.25, 1, smoothstep(60, 220, tile.strength()))
  max(brine, smoothstep(20, 190, tile.salt + tile.bitter)) * 0.83
}

// Clay cracks as it dries, and each terrace is a little darker than the one above.
fn clay(at: Vec2, tile: Tile, lumps: F32) -> Rgb {
  damp = smoothstep(0, 0.3, tile.depth)
  furrow = sin(at.y * 38 + lumps * 5) * tile.furrows * 0.25
  color = high_clay.mix(low_clay, tile.terrace / 3) * (0.85 + lumps * 0.3 - damp * 0.3 + furrow)
  if damp == 1 { return color }
  crack = smoothstep(0.09, 0.01, to_crack(at * 3.2 + lumps)) * smoothstep(0.25, 0.6, lumps)
  color * (0.95 + noise(at * 22) * 0.1 - crack * (1 - damp) * 0.33)
}

// Cracks run halfway between scattered points.
fn to_crack(at: Vec2) -> F32 {
  var nearest: F32 = 9, second: F32 = 9
  for k in 0..9 {
    step = vec2(F32(k % 3) - 1, F32(k / 3) - 1)
    distance = (step + dice(at + step) - at.map(fract)).length()
    (nearest, second) = (min(nearest, distance), min(second, max(nearest, distance)))
  }

  second - nearest
}

// A crust spreads from the high spots of the floor until it covers it all.
fn crusted(floor: Rgb, at: Vec2, tile: Tile, height: F32) -> Rgb {
  grain = noise(at.rotate(vec2(15, 9)))
  chalky = saturate(tile.chalk / (tile.chalk + 14) * (0.1 + height + grain * 0.5))
  salty = smoothstep(0.1, 1, (tile.salt + tile.bitter) / 190 * (0.1 + height + grain * 0.3))
  crust = palette.crust_color(tile.chalk, tile.salt, tile.bitter) * (0.86 + grain * 0.12)
  floor.mix(chalk_bloom, chalky * 0.85).mix(crust, salty)
}

fn under_brine(floor: Rgb, at: Vec2, tile: Tile, lumps: F32, rim: F32, stage: Stage) -> Rgb {
  swirl = mottle(at * 0.6 + vec2(stage.time * 0.03, lumps * 0.4))
  tint = palette.brine_color(tile.strength() + (swirl - 0.5) * min(tile.strength() * 0.5, 36))

  // Salt builds up in shoals, which show white through the brine.
  shoal = smoothstep(0.85, 1.45, lumps + rim * 0.55 + sqrt(saturate(tile.salt / 350)) * 0.55)
  depth =
    tile.depth * (1.3 - lumps * 0.6) * (1 - rim * 0.62) * (1 - shoal * saturate(tile.salt / 40))
  thickness = depth * (55 + tile.strength())
  clearness = exp(-thickness / 1700) * 0.92
  body = tint.mix(floor * tint.mix(white, clearness), clearness) * (0.9 + swirl * 0.26)

  // Gusts cross the ponds, and the ripples are brightest under them.
  gust = smoothstep(0.3, 0.8, noise(at * 0.35 - vec2(0.22, 0.05) * stage.time))
  ripples =
    caustics(at * vec2(3.6, 4.4), stage.time * 1.3) * (0.04 + gust * (0.13 + stage.wind * 0.1))
  (body + tint.mix(white, 0.6) * ripples).mix(
    white,
    max(foam(at, tile, stage.time), sky.on_water(at, stage)),
  )
}

// Two sheets of foam drift with the current by turns, so that neither is stretched too far.
fn foam(at: Vec2, tile: Tile, time: F32) -> F32 {
  current = vec2(tile.current_x, tile.current_y)
  speed = current.length() / (current.length() + 7)
  if speed < 0.05 { return 0 }
  (drift, phase) = (current.normalize_or_zero() * speed * 1.6, fract(time * 1.3))
  first = mottle((at - drift * phase) * 5)
  second = mottle((at - drift * fract(phase + 0.5)) * 5 + 9)
  smoothstep(0.66, 0.9, mix(first, second, abs(phase * 2 - 1)) + speed * 0.32) * sqrt(speed) * 0.8
}

// Salt grows in little cubes, which glint. There's room for one in each unit square of `grid`.
fn with_crystals(under: Rgb, grid: Vec2, tile: Tile, height: F32, stage: Stage) -> Rgb {
  luck = dice(grid)
  growth =
    saturate(sqrt(min(tile.salt / 300, 1.5)) * height * height * 2 - fract(luck.x * 31) * 1.3)
  inside = (grid.map(fract) - 0.28 - luck * 0.44).rotate(direction(luck.y * 9))
  distance = to_box(inside, vec2(0.21, 0.21) * sqrt(growth)) / 7
  glint = saturate(sin(stage.time * 1.7 + luck.y * 90)).powi(30)
  facet: F32 = if inside.x > inside.y { 1 } else { 0.84 }
  crystal = palette.crust_color(tile.chalk * 0.5, tile.salt, tile.bitter) * (facet + glint)
  under.mix(crystal, stage.cover(distance) * saturate(growth * 8) * 0.9)
}

// Bitter salts grow in amber needles.
fn with_needles(under: Rgb, at: Vec2, kilograms: F32, stage: Stage) -> Rgb {
  grid = at.rotate(vec2(3, -4))
  luck = dice(grid)
  growth = saturate(sqrt(kilograms / 40) - luck.x)
  inside = (grid.map(fract) - 0.5).rotate(direction(luck.y * 9))
  distance = to_box(inside, vec2(0.45 * growth, 0.05)) / 5
  under.mix(palette.bitter_color * 0.8, stage.cover(distance) * saturate(growth * 8))
}
