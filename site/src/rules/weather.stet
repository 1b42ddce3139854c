// The calendar and the weather. A seed fixes every day's sky, so the forecast is never wrong.
import random
import ./minerals { Grams }

pub const ticks_a_second = 20
pub const ticks_an_hour = 40
pub const ticks_a_day = 24 * ticks_an_hour

// On a wet day, it rains between these hours.
pub const rain_starts = 13
pub const rain_ends = 18

// `drying` is a percentage of a sunny day's, and `rain` is what falls on a plot in a tick.
pub table Sky | label: Str | drying: Int | rain: Grams {
  sunny       | "Sunny"    | 100         | 0
  windy       | "Dry wind" | 135         | 0
  cloudy      | "Cloudy"   | 65          | 0
  shower      | "Shower"   | 60          | 6000
  storm       | "Storm"    | 30          | 24_000
}

// Rain can only come on two days in ten, which leaves time for the ponds to recover. The first week
// always begins in sunshine, and always has a storm.
pub fn sky_on(day: Int, seed: Int) -> Sky {
  if day == 0 { return :sunny }
  var rng = random.stream(seed, day)
  match (day % 10, rng.below(6)) {
    (5, roll) if roll < 4 or day < 10 => :storm
    (5, _) | (9, 0..=2) => :shower
    (_, 0..=2) => :sunny
    (_, 3..=4) => :windy
    else => :cloudy
  }
}

// The water that falls on one plot in a tick.
pub fn Sky.rain_at(self, hour: Int) -> Grams {
  claim (result > 0) == (self is :shower | :storm and rain_starts <= hour < rain_ends)

  if rain_starts <= hour < rain_ends { @rain } else { 0 }
}

// The water that one plot loses in a tick. It's most at noon, and less for stronger brine.
pub fn Sky.evaporation_at(self, hour: Int, strength: Int) -> Grams {
  // Any brine dries a little, whenever it isn't raining.
  claim (result > 0) == (@rain_at(hour) == 0)
  claim result == @exact_evaporation(hour, strength)

  if @rain_at(hour) > 0 { return 0 }
  from_fresh_water = max(4400 - (hour - 12).abs() * 280, 2200) * @drying / 100

  // Bitter brine hardly dries at all, which gives the player time to drain it.
  held_back = strength * 3 / 2 + max(strength - 345, 0) * 6
  from_fresh_water * max(1000 - held_back, 120) / 1000
}

// The same for claims that add it up over plots, which need a formula that can't overflow.
pub spec fn Sky.exact_evaporation(self, hour: Int, strength: Int) -> Int {
  opaque

  claim result >= 0

  if @rain > 0 and rain_starts <= hour < rain_ends { return 0 }
  sun = max(4400 - max(hour - 12, 12 - hour) * 280, 2200) * @drying / 100
  sun * max(1000 - strength * 3 / 2 - max(strength - 345, 0) * 6, 120) / 1000
}
