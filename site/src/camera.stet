// How the works lie in the window: between the page's bars, and as far zoomed as the player likes.
import shading { Vec2, vec2 }
import extra/gestures { Motion, Placement }
import ./draw/view { Bars, View }
import ./panels/areas

const most_zoom = 4.0

pub var window = window_size()
var placement = Placement {}

// The bars are measured, since a touch screen, a narrow window or larger text makes them taller.
pub live bars = Bars {
  top: F32(areas.almanac.area?.bottom else 0),
  bottom: if areas.toolbar.area is some(area) { F32(area.bottom - area.top) } else { 0 },
}

pub live viewpoint = View(@window, bars: @bars)
  .zoomed(F32(@placement.scale), vec2(F32(@placement.x), F32(@placement.y)))

fn window_size() -> Vec2 {
  (width, height) = Window.size()
  vec2(F32(width), F32(height))
}

pub fn is_zoomed_in() -> Bool { @placement.scale > 1.0 }

// A window that has changed its size loses the zoom.
pub fn fit_window() {
  if window_size() != @window { (@window, @placement) = (window_size(), Placement {}) }
}

// The enlarged picture always covers the window, so the works can't be lost.
pub fn follow(motion: Motion) {
  @placement.follow(motion, min_scale: 1.0, max_scale: most_zoom)
  @placement.x = @placement.x.clamp(F64(@window.x) * (1.0 - @placement.scale), 0.0)
  @placement.y = @placement.y.clamp(F64(@window.y) * (1.0 - @placement.scale), 0.0)
}

// The least motion that brings a place on the land into the middle half of the window.
pub fn motion_toward(place: Vec2) -> Motion {
  pixel = @viewpoint.pixel_of(place)
  shift = (pixel.max(@window / 4).min(@window * 0.75) - pixel).to_f64()
  Motion { x: 0.0, y: 0.0, dx: shift.x, dy: shift.y }
}
