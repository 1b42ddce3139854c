// The flat part of the picture, with the low walls that stand on it.
import shading { Rgb, Vec2, noise, rgb, smoothstep, srgb, vec2 }
import ./pans
import ./shapes { mottle }
import ./shore
import ./stage { Stage }
import ./tiles { Tiles }

const wall_half_width: F32 = 0.115
const wall_height: F32 = 0.09

const wall_top = srgb(0xe6c592)
const wall_side = srgb(0x8a6040)
const turf = srgb(0x86a04c)
const shade = rgb(0.5, 0.53, 0.68)

pub fn color_at(in_scene: Vec2, tiles: Tiles, stage: Stage) -> Rgb {
  at = stage.view.to_land(in_scene)
  outside = shore.to_dike(at)
  flat = if outside > 0 {
    shore.color_at(at, stage)
  } else {
    pans.color_at(at, tiles.sample(at), tiles.to_rim(at), stage)
  }

  if outside > 0.33 or tiles.to_wall(at) > 0.33 { return flat }
  with_wall(flat, at, tiles, stage)
}

// The share of its light that a place keeps in the dark. Only the ponds keep any.
pub fn shine_at(in_scene: Vec2, tiles: Tiles, stage: Stage) -> F32 {
  at = stage.view.to_land(in_scene)
  if shore.to_dike(at) > 0 { return 0 }
  pans.shine_of(tiles.sample(at)) * smoothstep(wall_half_width, 0.28, tiles.to_rim(at))
}

// The viewer is a little to the south, so a wall's top is drawn above its foot.
fn with_wall(flat: Rgb, at: Vec2, tiles: Tiles, stage: Stage) -> Rgb {
  grain = mottle(at * 6)
  width = wall_half_width + (grain - 0.5) * 0.05
  to_foot = tiles.to_wall(at + stage.view.turn(vec2(0, -0.02))) - width - 0.02
  to_top = tiles.to_wall(at + stage.view.turn(vec2(0, wall_height - 0.02))) - width
  to_shadow = tiles.to_wall(at - stage.view.turn(stage.shadow) * 0.11) - width

  grass = smoothstep(0.72, 0.9, noise(at * 1.1) * 0.7 + grain * 0.7 + to_top * 1.6)
  top = wall_top.mix(turf, grass) * (0.72 + grain * 0.25 + smoothstep(0, -0.07, to_top) * 0.18)
  flat
    .mix(flat * shade, smoothstep(0.07, -0.01, to_shadow))
    .mix(wall_side * (0.65 + grain * 0.7), stage.cover(to_foot))
    .mix(top, stage.cover(to_top))
}
