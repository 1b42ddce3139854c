// What a heap of raked crust is worth.
import ./minerals { Mineral, Minerals }

// In hundredths of a percent.
pub type Purity = Int where 0 <= it <= 10_000

// The share of one mineral in a heap. It's rounded down, so no heap is called purer than it is.
pub fn share(heap: Minerals, mineral: Mineral) -> Purity {
  spec weight = heap.chalk + heap.salt + heap.bitter
  claim if weight > 0 {
    result * weight <= heap.grams(mineral) * 10_000 < (result + 1) * weight
  } else {
    result == 0
  }

  if heap.weight() == 0 { 0 } else { heap.grams(mineral) * 10_000 / heap.weight() }
}

// The share of salt in a heap.
pub fn purity(heap: Minerals) -> Purity {
  spec weight = heap.chalk + heap.salt + heap.bitter
  claim if weight > 0 {
    result * weight <= heap.salt * 10_000 < (result + 1) * weight
  }

  claim (result == 10_000) == (heap.salt > 0 and heap.chalk == 0 and heap.bitter == 0)

  share(heap, :salt)
}

pub table Grade | label: Str       | least_purity: Purity | coins_a_tonne: Int {
  flower        | "Flower of salt" | 9600                 | 100
  kitchen       | "Kitchen salt"   | 9000                 | 50
  gray          | "Gray salt"      | 8000                 | 20
  road          | "Road salt"      | 6000                 | 5
  spoil         | "Spoil"          | 0                    | 0
}

pub fn grade(heap: Minerals) -> Grade {
  Grade.all.first_where(it => purity(heap) >= it.least_purity) else :spoil
}

pub fn price(heap: Minerals) -> Int { heap.weight() * grade(heap).coins_a_tonne / 1_000_000 }
