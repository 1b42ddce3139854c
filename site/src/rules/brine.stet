// Water, and the minerals that are dissolved in it.
import json { Json }
import ./minerals { Grams, Mineral, Minerals }

pub data Brine is Json { water: Grams = 0, dissolved: Minerals = Minerals {} }

// Anything that's counted in grams.
pub spec type Substance = water | mineral(Mineral)

pub spec fn Brine.grams(self, substance: Substance) -> Int {
  match substance {
    :water => @water
    :mineral(mineral) => @dissolved.grams(mineral)
  }
}

pub fn seawater(water: Grams) -> Brine {
  Brine { water, dissolved: Minerals.by(mineral => water * mineral.in_sea / 1000) }
}

pub fn Brine.plus(self, other: Brine) -> Brine {
  Brine { water: @water + other.water, dissolved: @dissolved.plus(other.dissolved) }
}

// Takes out this much water, or all that there is, with its share of each mineral.
pub fn Brine.draw_off(edit self, wanted: Grams) -> Brine {
  claim result.water == min(wanted, old @water)
  claim @water + result.water == old @water
  claim every mineral: Mineral {
    @dissolved.grams(mineral) + result.dissolved.grams(mineral) == (old @dissolved).grams(mineral)
  }

  claim every mineral: Mineral {
    result.dissolved.grams(mineral)
      == (old @dissolved).grams(mineral) * result.water / max(old @water, 1)
  }

  water = min(wanted, @water)
  if water == 0 { return Brine {} }
  share = Minerals.by(mineral => @dissolved.grams(mineral) * water / @water)
  @dissolved = Minerals.by(mineral => @dissolved.grams(mineral) - share.grams(mineral))
  @water -= water
  Brine { water, dissolved: share }
}

// The most of a mineral that this much water keeps dissolved.
pub fn Brine.capacity(self, mineral: Mineral) -> Grams { @water * mineral.limit / 1000 }

// How near a mineral is to its limit, to the nearest percent.
pub fn Brine.saturation(self, mineral: Mineral) -> Int {
  capacity = @capacity(mineral)
  if capacity == 0 { 0 } else { (@dissolved.grams(mineral) * 100 + capacity / 2) / capacity }
}

// The grams of all minerals in 1,000 grams of water. Seawater has 40.
pub fn Brine.strength(self) -> Int {
  if @water == 0 { 0 } else { @dissolved.weight() * 1000 / @water }
}
