type Side = Int where 300 <= it <= 4000

test "any window shows the whole works, and a pixel leads back to its place" (
  width: Side,
  height: Side,
) {
  view = View(vec2(F32(width), F32(height)))
  for place in [vec2(0, 0), vec2(20, 0), vec2(0, 11), vec2(20, 11), vec2(7.5, 3.5)] {
    pixel = view.pixel_of(place)
    expect 0 < pixel.x < F32(width) and 0 < pixel.y < F32(height)
    expect (view.land_under(pixel) - place).length() < 0.005
  }
}

test "the sea is on the left of a wide window, and at the top of a tall one" {
  expect View(vec2(1200, 700)).land_under(vec2(50, 350)).x < 0
  expect View(vec2(400, 800)).land_under(vec2(200, 100)).x < 0
}

type BarHeight = Int where 0 <= it <= 120

test "bars of any height hide no pond, gate or heap" (
  width: Side,
  height: Side,
  top: BarHeight,
  bottom: BarHeight,
) {
  view = View(vec2(F32(width), F32(height)), bars: Bars { top: F32(top), bottom: F32(bottom) })
  for x in 0..=20 {
    for y in [-2.2, 11.0] {
      pixel = view.pixel_of(vec2(F32(x), F32(y)))
      expect F32(top) + view.scale / 2 <= pixel.y <= F32(height - bottom) - view.scale / 2
    }
  }
}
