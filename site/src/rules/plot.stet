// One square of ground, with the brine that stands on it and the crust that has settled out.
import json { Json }
import ./brine { Brine, seawater }
import ./minerals { Grams, Mineral, Minerals }

pub data Plot is Json { brine: Brine = Brine {}, crust: Minerals = Minerals {} }

// All that the plot has of a mineral, whether dissolved or settled.
pub spec fn Plot.grams(self, mineral: Mineral) -> Int {
  @brine.dissolved.grams(mineral) + @crust.grams(mineral)
}

// Whether a mineral's own concentration is past its limit. This has no division, so it's exact.
pub spec fn is_past_limit(brine: Brine, mineral: Mineral) -> Bool {
  brine.dissolved.grams(mineral) * 1000 > mineral.limit * brine.water
}

pub spec fn is_within_limits(brine: Brine) -> Bool {
  every mineral: Mineral { not is_past_limit(brine, mineral) }
}

// Whether one gram more would take a mineral past its limit.
pub spec fn is_saturated(brine: Brine, mineral: Mineral) -> Bool {
  (brine.dissolved.grams(mineral) + 1) * 1000 > mineral.limit * brine.water
}

// However far a tonne of seawater has dried, salt doesn't settle before chalk, nor bitter salts
// before salt.
pub proof fn minerals_settle_in_order(water: Grams) {
  spec dried = Brine { ..seawater(1_000_000), water }
  claim if is_past_limit(dried, :salt) { is_past_limit(dried, :chalk) }
  claim if is_past_limit(dried, :bitter) { is_past_limit(dried, :salt) }

  // Nor do two settle together, or no moment would be right to move a batch on. By the time that
  // one starts, the water can't hold even a third of the one before.
  spec a_third = Brine { ..seawater(333_000), water }
  claim if is_past_limit(dried, :salt) { is_past_limit(a_third, :chalk) }
  claim if is_past_limit(dried, :bitter) { is_past_limit(a_third, :salt) }
}

// The plot a moment later, when whatever the water can't hold has settled, and weak brine has eaten
// a little of the crust.
pub fn Plot.settled(self) -> Plot {
  claim result.brine.water == @brine.water
  claim every mineral: Mineral { result.grams(mineral) == @grams(mineral) }
  claim every mineral: Mineral {
    (result.crust.grams(mineral) > @crust.grams(mineral)) == is_past_limit(@brine, mineral)
  }

  claim is_within_limits(result.brine)

  // Only the excess settles.
  claim every mineral: Mineral {
    if is_past_limit(@brine, mineral) { is_saturated(result.brine, mineral) }
  }

  dissolved = Minerals.by(mineral => @next_dissolved(mineral))
  crust = Minerals.by(
    mineral => @crust.grams(mineral) + @brine.dissolved.grams(mineral) - dissolved.grams(mineral)
  )
  Plot { brine: Brine { water: @brine.water, dissolved }, crust }
}

fn Plot.next_dissolved(self, mineral: Mineral) -> Grams {
  (dissolved, capacity) = (@brine.dissolved.grams(mineral), @brine.capacity(mineral))
  if dissolved >= capacity { return capacity }
  dissolved + min(@crust.grams(mineral), (capacity - dissolved) / slowness_to_dissolve(mineral))
}

// Each moment, brine takes back one part in this many of what it has room for. Chalk sets hard.
table slowness_to_dissolve(mineral: Mineral) -> Int {
  :chalk  => 20_000
  :salt   => 60
  :bitter => 20
}
