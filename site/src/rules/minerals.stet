// The three minerals in seawater. They're counted in whole grams, so that none is lost to rounding.
import json { Json }

pub type Grams = Int where it >= 0

// Both numbers are grams in 1,000 grams of water: `in_sea` is what seawater has, and `limit` is the
// most that stays dissolved. So chalk settles once seawater is 1.5 times as strong, salt at 8 times
// and bitter salts at 30 times. The order is the real one, but the numbers are chosen for play.
pub table Mineral | label: Str     | in_sea: Grams | limit: Grams {
  chalk           | "Chalk"        | 4             | 6
  salt            | "Salt"         | 30            | 240
  bitter          | "Bitter salts" | 6             | 180
}

// Some of each mineral.
pub data Minerals is Json { chalk: Grams = 0, salt: Grams = 0, bitter: Grams = 0 }

pub fn Minerals.by(grams_of: fn(Mineral) -> Grams) -> Minerals {
  Minerals { chalk: grams_of(:chalk), salt: grams_of(:salt), bitter: grams_of(:bitter) }
}

pub fn Minerals.grams(self, mineral: Mineral) -> Grams {
  match mineral {
    :chalk => @chalk
    :salt => @salt
    :bitter => @bitter
  }
}

pub fn Minerals.weight(self) -> Grams { @chalk + @salt + @bitter }

pub fn Minerals.plus(self, other: Minerals) -> Minerals {
  claim every mineral: Mineral {
    result.grams(mineral) == @grams(mineral) + other.grams(mineral)
  }

  Minerals.by(mineral => @grams(mineral) + other.grams(mineral))
}
