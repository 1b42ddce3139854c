// How the page words its figures.
import ../rules/heap
import ../rules/minerals { Grams, Minerals }

pub fn kilograms(grams: Grams) -> Text {
  if 0 < grams < 1000 { "{grams} g" } else { "{(grams / 1000).with_commas()} kg" }
}

pub fn coins(count: Int) -> Text { count.with_noun("coin", "coins") }

pub fn purity(pile: Minerals) -> Text {
  hundredths = heap.purity(pile)
  "{hundredths / 100}.{(hundredths % 100).zero_pad(2)}%"
}

pub fn heap_summary(pile: Minerals) -> Text {
  worth = coins(heap.price(pile))
  "{kilograms(pile.weight())}, {purity(pile)} pure. {heap.grade(pile).label}, worth {worth}."
}

expect purity(Minerals { salt: 9705, chalk: 295 }) == "97.05%"
expect [0, 999, 1_234_999].map(grams => kilograms(grams)) == ["0 kg", "999 g", "1,234 kg"]
