// How the bars, the card, the messages and the works share the window.
import test_tabs { BoundingBox, css, wait }
import ../places
import ../player { Player }
import ../rules/land
import ../rules/plan
import ../rules/stock { heap_count }
import ../yard

with test_tabs

const buttons = ".almanac button, .toolbar button, .crew"
const bars = ".almanac > *, .toolbar > *"

fn Player.has_any_overlap(self, selector: Str, other: Str) -> Bool {
  boxes = @tab.bounding_boxes(css(other))
  @tab.bounding_boxes(css(selector)).any(box => boxes.any(it => it.overlaps(box)))
}

test "on a phone, a tip's card is clear while a message is up, and the bars hide no gate or heap" {
  set_time_limit(15m)
  (short, long) = each((320, 568), (360, 640), (390, 844))
  (width, height) = each((short, long), (long, short))
  is_by_finger = each(true, false)
  player = Player.with_screen(none, width, height, has_touch: is_by_finger)
  player.tab.press("p")
  if is_by_finger { player.tip_by_finger(1, 2) } else { player.tip(1, 2) }
  wait(250ms)
  if is_by_finger { player.hold_heap_by_finger(0, 2) } else { player.hold_heap(0, 2) }
  wait(250ms)
  expect player.messages()
    .has("Together they make 6,980 kg, 91.38% pure. Kitchen salt, worth 349 coins.")
  expect player.tab.texts(css(".outcome"))
    == ["Together they make 12,180 kg, 84.38% pure. Gray salt, worth 243 coins."]
  expect not player.has_any_overlap(".inspector", "{bars}, .toast")
  expect not player.has_any_overlap(".toast", buttons)

  gates = land.edges.filter(edge => plan.starting_walls().at(edge).is_gate())
  for at in gates.map(places.of_edge) + List.filled_by(heap_count, id => yard.place_of(id)) {
    expect (at, player.is_under(css(bars), at.x, at.y)) == (at, false)
  }
}
