// Distances to simple outlines, and patterns that several shaders share.
import shading { Vec2, abs, floor, noise, random, saturate, vec2 }

pub fn to_box(at: Vec2, half_size: Vec2) -> F32 {
  beyond = at.abs() - half_size
  beyond.max(Vec2.zero()).length() + min(max(beyond.x, beyond.y), 0)
}

pub fn to_line(at: Vec2, from: Vec2, to: Vec2) -> F32 {
  along = saturate((at - from).dot(to - from) / max((to - from).length_squared(), 0.000001))
  (at - from.mix(to, along)).length()
}

// Noise at three scales. Rotating by a long vector also scales, and hides the noise's grid.
pub fn mottle(at: Vec2) -> F32 {
  noise(at.rotate(vec2(0.8, 0.6))) * 0.55
    + noise(at.rotate(vec2(1.2, -1.9))) * 0.3
    + noise(at.rotate(vec2(4.7, 2.1))) * 0.15
}

// The net of bright lines that ripples throw on the bottom, from 0 to 1.
pub fn caustics(at: Vec2, time: F32) -> F32 {
  drift = vec2(0.31, 0.17) * time
  (1 - abs(noise(at + drift) - noise(at.rotate(vec2(0.7, 0.9)) - drift))).powi(12)
}

// Two random numbers for the unit square that a point is in.
pub fn dice(at: Vec2) -> Vec2 {
  seed = (floor(at.x) * 2 + floor(at.y) * 3174).to_int_clamped(-9_000_000, 9_000_000)
  vec2(random(seed), random(seed + 1))
}
