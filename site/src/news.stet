// The messages that tell the player what has come of their play.
import widgets/toasts
import ./hand { Deed }
import ./panels/wording
import ./rules/orders { Filled, Orders }

// A gate that swings, or a flag that comes or goes, speaks for itself.
pub fn tell_of_deed(deed: Deed, orders: Orders) {
  match deed {
    :worked_gate | :toggled_promise => {}
    :raked(pile) => toasts.show("You raked {wording.heap_summary(pile, orders)}")
    :promise_refused(why) => toasts.show(wording.promise_refusal(why, orders))
    :tried_tip(outcome) => toasts.show(wording.news_of_tip(outcome, orders))
  }
}

pub fn tell_of_takeover() {
  toasts.show("The works are yours. Switch the crew on to hand them back.")
}

// Only the orders after those `already_filled` are told of, so a reload tells nothing again.
pub fn tell_of_orders(orders: Orders, already_filled: Int) {
  just_filled = orders.filled[already_filled..]
  for filled in just_filled {
    toasts.show(wording.news_of_order(filled), kind: :success, duration: 9s)
  }

  if not just_filled.is_empty() and orders.are_all_filled() { celebrate(orders.filled) }
}

// It's no dialog, so that it can't break off a stroke.
pub action celebrate(all: List<Filled>) {
  skip if running

  words = wording.celebration(all)
  _ = await toasts.show_with_button(words, "Play on", kind: :success, duration: 0s)
}
