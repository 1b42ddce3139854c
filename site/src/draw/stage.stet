// What every shader knows about the moment that it's drawing.
import math { tau }
import shading { Rgb, Vec2, abs, mix, rgb, sin, smoothstep, vec2, white }
import ../rules/weather { Sky, rain_ends, rain_starts, ticks_a_day, ticks_an_hour }
import ../world { World }
import ./view { View }

// `pixel` is the size of one in the scene, and `time` is in seconds. `shadow` leads from the foot
// of something that's one plot tall to the tip of its shadow. The last four run from 0 to 1.
pub data Stage {
  view: View,
  pixel: F32,
  time: F32,
  shadow: Vec2,
  light: Rgb,
  night: F32,
  cloud: F32,
  wind: F32,
  rain: F32,
}

const dawn = rgb(1, 0.78, 0.82)
const dusk = rgb(1, 0.72, 0.6)
const moonlight = rgb(0.17, 0.24, 0.52)

table cloud_of(sky: Sky) -> F32 {
  :sunny  => 0.15
  :windy  => 0
  :cloudy => 0.55
  :shower => 0.65
  :storm  => 0.85
}

pub fn Stage.new(world: World, view: View, rows_of_pixels: Int) -> Stage {
  (today, tomorrow) = (world.works.sky(), world.works.sky(days_ahead: 1))
  hour = F32(world.works.ticks % ticks_a_day) / ticks_an_hour
  turning = smoothstep(20, 24, hour)
  is_wet = smoothstep(-0.3, 0.3, hour - rain_starts) * smoothstep(0.3, -0.3, hour - rain_ends)

  // These are summer days, so the dark is soon over.
  night = smoothstep(7.8, 10.2, abs(hour - 12))
  low_sun = if hour < 12 { dawn } else { dusk }
  Stage {
    view,
    pixel: view.camera.size.y / F32(rows_of_pixels),
    // An F32 can't time ripples for ever, so the shaders' clock starts again each hour.
    time: F32(world.seconds % 3600.0),
    shadow: vec2(sin(hour / 24 * tau) * 0.85, 0.33),
    light: white.mix(low_sun, smoothstep(4.5, 7.3, abs(hour - 12))).mix(moonlight, night),
    night,
    cloud: mix(cloud_of(today), cloud_of(tomorrow), turning),
    wind: mix(if today == :windy { 1 } else { 0 }, if tomorrow == :windy { 1 } else { 0 }, turning),
    rain: is_wet * (F32(today.rain) / F32(Sky.storm.rain)).sqrt(),
  }
}

// How much of a pixel is inside an outline that's this far away. Inside, distances are negative.
pub fn Stage.cover(self, distance: F32) -> F32 { smoothstep(@pixel * 0.8, @pixel * -0.8, distance) }
