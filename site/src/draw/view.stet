// Where the land appears in the window. A place on the *land* is measured in plots from its
// north-west corner. The *scene* has the same scale, but its y always runs down the window, and the
// grid is slightly bent in it, as if the walls had been laid out by eye.
import shading { Camera2d, Vec2, sin, vec2 }

// The part of the land that every window shows, with the sea and the yard.
const middle = vec2(9, 4.3)
const extent = vec2(27, 15.4)

// The whole of `extent` is framed as if the bars took this many pixels, above and below together.
// So the framing goes by the window alone, and taller bars just cover a little more of the sea and
// the shore. The measured `Bars` are a limit on that framing, and count only where they'd otherwise
// hide some of the works.
const usual_bars: F32 = 130

// The corners of the part that no bar may hide: the ponds, any gate and the greatest heaps.
const works_from = vec2(-0.8, -3)
const works_to = vec2(20.8, 11.8)

// How many pixels the page's bars take from the top and the bottom of the window.
pub data Bars { top: F32 = 0, bottom: F32 = 0 }

// A tall window turns the land so that the sea is at the top. `scale` is in pixels to a plot.
pub data View { camera: Camera2d, is_turned: Bool, scale: F32 }

// The picture is centered, but shrinks and moves as far as it must to keep the works clear of the
// bars.
pub fn View.new(window: Vec2, bars: Bars = Bars {}) -> View {
  is_turned = window.y > window.x
  (first, last) = (turn_if(is_turned, works_from).y, turn_if(is_turned, works_to).y)
  room = vec2(window.x, max(window.y - usual_bars, window.y * 0.75)) / turn_if(is_turned, extent)
  between_bars = (window.y - bars.top - bars.bottom) / (last - first)
  scale = max(min(min(room.x, room.y), between_bars), 1)
  size = window / scale
  centered = turn_if(is_turned, middle) - size / 2
  top = min(max(centered.y, last - size.y + bars.bottom / scale), first - bars.top / scale)
  View { camera: Camera2d { top_left: vec2(centered.x, top), size }, is_turned, scale }
}

// The view once its picture has been enlarged by `zoom`, and then moved by `shift` pixels.
pub fn View.zoomed(self, zoom: F32, shift: Vec2) -> View {
  scale = @scale * zoom
  View {
    ..self,
    camera: Camera2d { top_left: @camera.top_left - shift / scale, size: @camera.size / zoom },
    scale,
  }
}

fn turn_if(is_turned: Bool, v: Vec2) -> Vec2 {
  if is_turned { vec2(v.y, v.x) } else { v }
}

// Converts a direction on the land to one in the scene, or back.
pub fn View.turn(self, direction: Vec2) -> Vec2 { turn_if(@is_turned, direction) }

fn bend(at: Vec2) -> Vec2 {
  vec2(
    sin(at.y * 0.55 + at.x * 0.31) * 0.17 + sin(at.y * 1.3 - at.x * 0.5) * 0.04,
    sin(at.x * 0.36 - at.y * 0.23 + 1) * 0.2 + sin(at.x * 1.1 + at.y * 0.7) * 0.04,
  )
}

pub fn View.to_land(self, in_scene: Vec2) -> Vec2 { @turn(in_scene) + bend(@turn(in_scene)) }

pub fn View.to_scene(self, on_land: Vec2) -> Vec2 { place_in_scene(on_land, @is_turned) }

// The bend is gentle, so a few rounds of guessing undo it.
pub fn place_in_scene(on_land: Vec2, is_turned: Bool) -> Vec2 {
  turn_if(is_turned, on_land - bend(on_land - bend(on_land - bend(on_land))))
}

pub fn View.land_under(self, pixel: Vec2) -> Vec2 { @to_land(@camera.top_left + pixel / @scale) }

pub fn View.pixel_of(self, on_land: Vec2) -> Vec2 {
  (@to_scene(on_land) - @camera.top_left) * @scale
}
