// What the sky does to everything under it: its light, the shadows of clouds, the wind and the
// rain.
import shading {
  Rgb, Rgba, Vec2, abs, exp, floor, fract, noise, rgb, saturate, sin, smoothstep, vec2, white,
}
import ./shapes { dice, mottle }
import ./stage { Stage }

const cloud_shade = rgb(0.68, 0.73, 0.88)
const rain_gloom = rgb(0.56, 0.62, 0.7)
const lamplight = rgb(0.95, 0.66, 0.28)
const spray = rgb(0.8, 0.88, 1)

// The scene is drawn as if at noon, and then multiplied by this. The player acts on some colors,
// so those have a `shine`, which is a share of white light that they get however dark it is.
pub fn light_at(at: Vec2, shine: F32, lamps: [Vec2], stage: Stage) -> Rgb {
  billow = mottle(at * 0.13 - vec2(0.035, 0.008) * stage.time)
  shade =
    white.mix(cloud_shade, smoothstep(0.68, 0.84, billow + stage.cloud * 0.5) * (1 - stage.night))
  var glow: F32 = 0
  for lamp in lamps { glow += exp((at - lamp).length_squared() * -0.7) }
  light = stage.light * shade * white.mix(rain_gloom, stage.rain) + lamplight * (glow * stage.night)
  light.max(white * shine).min(white)
}

// Streaks of rain, and wisps of dust on a dry wind.
pub fn air_at(at: Vec2, stage: Stage) -> Rgba {
  var opacity: F32 = 0
  if stage.rain > 0 {
    opacity += raindrop(at, stage) * 0.5 + raindrop(at * 1.7 + 5, stage) * 0.3 + stage.rain * 0.03
  }

  if stage.wind > 0 { opacity += wisp(at, stage.time) * stage.wind * 0.3 }
  (spray * stage.light).with_alpha(saturate(opacity))
}

fn raindrop(at: Vec2, stage: Stage) -> F32 {
  lane = (at.x - at.y * 0.3) * 5
  falling = vec2(lane, at.y * 0.6 - stage.time * 7 + sin(floor(lane) * 12.9) * 9)
  luck = dice(falling.map(x => x % 1000))
  streak = smoothstep(0.11, 0.02, abs(fract(lane) - 0.15 - luck.x * 0.7))
  if luck.y < stage.rain * 0.6 { streak * smoothstep(0.55, 1, fract(falling.y)) } else { 0 }
}

fn wisp(at: Vec2, time: F32) -> F32 {
  lane = at.y + sin(at.x * 0.5 + at.y * 0.4) * 0.25
  gust = smoothstep(0.72, 0.95, noise(vec2(at.x * 0.2 - time * 0.9, lane * 0.8)))
  gust * smoothstep(0.55, 0.9, noise(vec2(at.x * 0.3 - time * 1.8, lane * 11)))
}

// What the sky adds to open water, from 0 to 1: rings where drops land, and the twinkle of stars.
pub fn on_water(at: Vec2, stage: Stage) -> F32 {
  grid = at.rotate(vec2(2, 0.9))
  luck = dice(grid)
  distance = (grid.map(fract) - 0.3 - luck * 0.4).length()
  age = fract(stage.time * 1.4 + luck.x * 17)
  ring = smoothstep(0.06, 0, abs(distance - age * 0.3)) * (1 - age) * stage.rain
  twinkle = saturate(sin(stage.time * 0.9 + luck.y * 70)).powi(8) * stage.night * (1 - stage.cloud)
  max(ring * 0.8, smoothstep(0.1, 0.03, distance) * twinkle)
}
