// Where the things that lie over the picture are, so that they can keep out of each other's way.
import page
import ./spots { Area }

pub live card = watch(".inspector")
pub live messages = watch(".toasts")
pub live almanac = watch(".almanac")
pub live toolbar = watch(".toolbar")

pub helper watch(selector: Str) {
  pub var area: Area? = none

  task measure {
    await page.watch_rect(selector, rect => @area = area_of(rect))
  }
}

fn area_of(found: page.Rect?) -> Area? {
  rect = try found
  if rect.height == 0.0 { return none }
  Area {
    left: rect.x.floor().to_int_clamped(),
    top: rect.y.floor().to_int_clamped(),
    right: (rect.x + rect.width).ceil().to_int_clamped(),
    bottom: (rect.y + rect.height).ceil().to_int_clamped(),
  }
}
