// Finds a spot for a hint where the card won't hide it. It's all in the window's pixels.

pub data Area { left: Int, top: Int, right: Int, bottom: Int }

pub fn Area.overlaps(self, other: Area) -> Bool {
  @left < other.right and other.left < @right and @top < other.bottom and other.top < @bottom
}

// The side of its place that a hint is on. Its arrow points the other way.
pub type Side = above | below | left | right

pub data Spot { area: Area, side: Side }

// A hint stands `gap` from its place at (x, y). Its size has room for the arrow on any side.
pub data Hint { x: Int, y: Int, gap: Int, width: Int, height: Int }

pub fn Hint.usual_spot(self) -> Spot { @spot_beyond(@place(), :above) }

fn Hint.place(self) -> Area {
  Area { left: @x - @gap, top: @y - @gap, right: @x + @gap, bottom: @y + @gap }
}

// The nearest spot on one side of the place that's past this area as well.
fn Hint.spot_beyond(self, area: Area, side: Side) -> Spot {
  place = @place()
  (left, top) = match side {
    :above => (@x - @width / 2, min(area.top, place.top) - @height)
    :below => (@x - @width / 2, max(area.bottom, place.bottom))
    :left => (min(area.left, place.left) - @width, @y - @height / 2)
    :right => (max(area.right, place.right), @y - @height / 2)
  }

  Spot { area: Area { left, top, right: left + @width, bottom: top + @height }, side }
}

// A hint that the card would hide moves as little as it can, and not onto anything that's `taken`.
pub fn Hint.spot_clear_of(self, card: Area, taken: [Area]) -> Spot {
  claim not result.area.overlaps(card)
  claim @usual_spot().area.overlaps(card) or result == @usual_spot()

  if not @usual_spot().area.overlaps(card) { return @usual_spot() }
  ([card] + taken)
      .flat_map(area => Side.all.map(side => @spot_beyond(area, side)))
      .filter(spot => not spot.area.overlaps(card) and not taken.any(it => spot.area.overlaps(it)))
      .min_by(
        spot => (spot.area.left + @width / 2 - @x).abs() + (spot.area.top + @height / 2 - @y).abs()
      )
    else @spot_beyond(card, :below)
}

// The spots for several hints, none of which moves onto another.
pub fn for_hints(hints: [Hint], card: Area?, taken: [Area]) -> List<Spot> {
  var spots = hints.map(hint => hint.usual_spot())
  shown = card else return spots
  for number, hint in hints {
    others = spots.map(spot => spot.area).filter(area => not area.overlaps(shown))
    spots[number] = hint.spot_clear_of(shown, taken + others)
  }

  spots
}

// Four areas that border a window, for keeping things inside it.
pub fn round_window(width: Int, height: Int) -> List<Area> {
  [
    Area { left: -width, top: -height, right: 0, bottom: 2 * height },
    Area { left: width, top: -height, right: 2 * width, bottom: 2 * height },
    Area { left: 0, top: -height, right: width, bottom: 0 },
    Area { left: 0, top: height, right: width, bottom: 2 * height },
  ]
}
