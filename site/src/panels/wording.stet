// How the page words its figures.
import ../rules/heap { Purity }
import ../rules/minerals { Grams, Mineral, Minerals }
import ../rules/orders { Filled, Orders, Terms }
import ../yard { PromiseRefusal, TipOutcome, TipRefusal }

pub fn kilograms(grams: Grams) -> Text {
  if 0 < grams < 1000 { "{grams} g" } else { "{(grams / 1000).with_commas()} kg" }
}

// This is rounded down to a kilogram, so an order never looks filled before it is.
pub fn tonnes(grams: Grams) -> Text { "{F64(grams / 1000) / 1000.0}" }

pub fn coins(count: Int) -> Text { count.with_noun("coin", "coins") }

fn percent(hundredths: Purity) -> Text { "{hundredths / 100}.{(hundredths % 100).zero_pad(2)}%" }

pub fn purity(pile: Minerals) -> Text { percent(heap.purity(pile)) }

// The share that an order asks for is a round figure.
pub fn least_share(hundredths: Purity) -> Text { "{F64(hundredths) / 100.0}%" }

pub table order_for(mineral: Mineral) -> Str {
  :chalk  => "the chalk order"
  :salt   => "the salt order"
  :bitter => "the order for bitter salts"
}

pub fn ordinal(terms: Terms) -> Str { ["first", "second", "third"][terms.rank - 1] }

fn share_of(mineral: Mineral, pile: Minerals) -> Text {
  "{percent(heap.share(pile, mineral))} {mineral.label.lower_ascii()}"
}

// Names the order that a heap suits, if there is one.
pub fn order_suited(pile: Minerals, orders: Orders) -> Text? {
  mineral = (try orders.suited_by(pile)).terms.mineral
  "It's {share_of(mineral, pile)} and suits {order_for(mineral)}."
}

pub fn heap_summary(pile: Minerals, orders: Orders) -> Text {
  worth = coins(heap.price(pile))
  summary =
    "{kilograms(pile.weight())}, {purity(pile)} pure. {heap.grade(pile).label}, worth {worth}."
  if order_suited(pile, orders) is some(suited) { "{summary} {suited}" } else { summary }
}

pub fn promise_refusal(why: PromiseRefusal, orders: Orders) -> Text {
  match why {
    :unfinished => "That heap is still being raked. You can promise it once it's finished."
    :too_many => "Only four heaps can be promised at once. Click one with a flag to take it back."
    :unsuited(pile) => "That heap suits no order. {nearest_miss(pile, orders)}"
  }
}

table tip_refusal(why: TipRefusal) -> Str {
  :sold       => "The heap that you picked up has been sold, so there's nothing to tip."
  :unfinished => "One of those heaps is still being raked. You can tip once it's finished."
  :promised   => "A promised heap has to stay as it is. Click it to take the promise back first."
}

pub fn news_of_tip(outcome: TipOutcome, orders: Orders) -> Text {
  match outcome {
    :makes(pile) => "Together they make {heap_summary(pile, orders)}"
    :refused(why) => tip_refusal(why)
  }
}

pub fn news_of_order(filled: Filled) -> Text {
  (terms, reward) = (filled.order.terms, coins(filled.reward()))
  timing = if filled.is_on_time() { "on time" } else { "late" }
  news = "You filled {order_for(terms.mineral)} {timing}, and earned {reward}."
  next = terms.next() else return "{news} That was the last of its three."
  "{news} The next is for {next.tonnes} t at {least_share(next.share)}."
}

pub fn celebration(all: [Filled]) -> Text {
  (day, on_time) = (all[all.size - 1].day + 1, all.count(it => it.is_on_time()))
  "Hurrah! You filled all nine orders by day {day}, and {on_time} of them on time."
}

// Tells of the open order whose share the heap has the greatest part of.
fn nearest_miss(pile: Minerals, orders: Orders) -> Text {
  open = Mineral.all.filter_map(mineral => orders.open_for(mineral)?.terms)
  terms = open.max_by(it => heap.share(pile, it.mineral) * 10_000 / it.share)
    else return "They've all been filled."
  "It's {share_of(terms.mineral, pile)}, and {order_for(terms.mineral)} needs {least_share(terms.share)}."
}

expect purity(Minerals { salt: 9705, chalk: 295 }) == "97.05%"
expect [0, 999, 1_234_999].map(grams => kilograms(grams)) == ["0 kg", "999 g", "1,234 kg"]
expect [9750, 9000].map(share => least_share(share)) == ["97.5%", "90%"]
expect [0, 1000, 9_999_999, 4_000_000].map(grams => tonnes(grams)) == ["0", "0.001", "9.999", "4"]
