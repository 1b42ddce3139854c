// Helpers for the text that the browser keeps.

pub const works_key = "works"

// The program wrote this before it had orders, with seed 1, at 10:00 on day 6.
pub const before_orders: Str = embed "../golden/before_orders.json"

const digits = ascii_set("0123456789")

// Adds to the first number that has this name, after `within`.
pub fn add_to(text: Str, within: Str, name: Str, added: Int) -> Text {
  (head, some(part)) = text.cut_text("\"{within}\":") else panic("There's no such part.")
  (before, some(rest)) = part.cut_text("\"{name}\":") else panic("There's no such number.")
  end = rest.skip(0, digits)
  number = rest[..end].to_int() else panic("That isn't a number.")
  "{head}\"{within}\":{before}\"{name}\":{number + added}{rest[end..]}"
}
