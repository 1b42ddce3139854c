// Paints one pixel of a small thing, such as a gate or a bird, a shape at a time from back to
// front.
import shading { Quad, Rgb, Rgba, Vec2, rgb, smoothstep, transparent, vec2 }
import ./shapes { to_box, to_line }
import ./stage { Stage }

// A thing that's painted within a quad of the scene. Its colors are premultiplied.
pub trait Painted {
  quad(self) -> Quad
  color_at(self, in_scene: Vec2, stage: Stage) -> Rgba
}

// `at` is the pixel's place, measured from the thing's foot, with y running up. `color` is
// premultiplied.
pub type Ink {
  pub readonly at: Vec2,
  pub readonly color: Rgba = transparent,
  pixel: F32,
  shadow: Vec2,
}

// With `facing` at -1, the thing is mirrored.
pub fn Ink.new(from_foot: Vec2, stage: Stage, size: F32 = 1, facing: F32 = 1) -> Ink {
  flip = vec2(facing, -1)
  Ink { at: from_foot * flip / size, pixel: stage.pixel / size, shadow: stage.shadow * flip }
}

// Fills the outline that's this far from the pixel.
pub fn Ink.fill(edit self, distance: F32, color: Rgb, opacity: F32 = 1) {
  @color = @color.mix(color.opaque(), smoothstep(@pixel * 0.7, @pixel * -0.7, distance) * opacity)
}

pub fn Ink.line(edit self, from: Vec2, to: Vec2, radius: F32, color: Rgb) {
  @fill(to_line(@at, from, to) - radius, color)
}

pub fn Ink.disc(edit self, center: Vec2, radius: F32, color: Rgb) {
  @fill((@at - center).length() - radius, color)
}

pub fn Ink.oval(edit self, center: Vec2, radii: Vec2, color: Rgb) {
  @fill((((@at - center) / radii).length() - 1) * min(radii.x, radii.y), color)
}

pub fn Ink.box(edit self, center: Vec2, half_size: Vec2, color: Rgb) {
  @fill(to_box(@at - center, half_size), color)
}

// The shadow of something that stands at `foot`, and narrows toward its top.
pub fn Ink.cast_shadow(edit self, foot: Vec2, radius: F32, height: F32) {
  flatten = vec2(1, 2)
  (at, tip) = ((@at - foot) * flatten, @shadow * flatten * height)
  distance = to_line(at, Vec2.zero(), tip)
    - radius * (1 - smoothstep(0, 1.6, at.dot(tip) / tip.length_squared()))
  @fill(-1, rgb(0.02, 0.02, 0.07), opacity: smoothstep(0.05, -0.05, distance) * 0.42)
}
