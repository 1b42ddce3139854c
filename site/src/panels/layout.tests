// How the bars, the card, the messages and the works share the window.
import shading { vec2 }
import test_tabs { css, wait }
import ../places
import ../rules/land
import ../rules/plan
import ../rules/stock { heap_count }
import ../testing/player { Player }
import ../yard
import ./labels { is_in_window }
import ./order_list { at_its_most_crowded }

with test_tabs

const buttons = ".almanac button, .toolbar button, .crew"
const bars = ".almanac > *, .toolbar > *"

test "on a phone, a tip's card is clear while a message is up, and the bars hide no gate or heap" {
  set_time_limit(15m)
  is_by_finger = each(true, false)
  var player = Player.with_saved(none, width: 320, height: 568, has_touch: is_by_finger)
  gates = land.edges.filter(edge => plan.starting_walls().at(edge).is_gate())
  for (width, height) in [(320, 568), (568, 320), (360, 640), (640, 360), (390, 844), (844, 390)] {
    player.resize(width, height)
    player.tab.click("Pause")
    if is_by_finger { player.tip_by_finger(1, 2) } else { player.tip(1, 2) }
    wait(250ms)
    if is_by_finger { player.hold_heap_by_finger(0, 2) } else { player.hold_heap(0, 2) }
    wait(250ms)
    expect player.messages()
      .has("Together they make 6,980 kg, 91.38% pure. Kitchen salt, worth 349 coins.")
    expect player.tab.texts(css(".outcome"))
      == ["Together they make 12,180 kg, 84.38% pure. Gray salt, worth 243 coins."]
    expect (width, player.has_any_overlap(css(".inspector"), css("{bars}, .toast")))
      == (width, false)
    expect (width, player.has_any_overlap(css(".toast"), css(buttons))) == (width, false)

    if is_by_finger { player.tab.finger_up() } else { player.tab.pointer_up() }
    player.tab.hover("Pause")
    wait(9s)
    for at in gates.map(places.of_edge) + List.filled_by(heap_count, id => yard.place_of(id)) {
      expect (width, at, player.is_under(css(bars), at.x, at.y)) == (width, at, false)
    }

    player.tab.click("Start again")
    player.tab.click("Yes, start again")
  }
}

// Phones, tablets and desktops, and the sizes on either side of where the styles change.
const windows = [
  (320, 568), (360, 640), (390, 844), (513, 568), (568, 569), (768, 1024), (568, 320), (640, 360),
  (673, 320), (761, 481), (844, 390), (897, 320), (1024, 705), (1280, 720),
]

// Whether each of these things is wholly in the window, and none lies over another.
fn Player.shows_whole(self, selector: Str, width: Int, height: Int) -> Bool {
  boxes = @tab.bounding_boxes(css(selector))
  every later, box in boxes {
    is_in_window(box, width, height) and not boxes[..later].any(it => it.overlaps(box))
  }
}

test "in any window, the bars hide none of the works, and their buttons are whole and easy to tap" {
  set_time_limit(15m)
  has_touch = each(true, false)
  var player =
    Player.with_saved(at_its_most_crowded(), width: 320, height: 568, has_touch: has_touch)
  for (width, height) in windows {
    player.resize(width, height)
    expect (width, player.shows_whole("{buttons}, .title, .forecast", width, height))
      == (width, true)
    for box in player.tab.bounding_boxes(css(buttons)) {
      expect (width, min(box.width, box.height) >= if has_touch { 44.0 } else { 28.0 })
        == (width, true)
    }

    // A gate may stand on any edge, and the greatest heap reaches nearly a plot from its place.
    reaches = land.edges.map(edge => (places.of_edge(edge), F32(0.5)))
      + List.filled_by(heap_count, id => (yard.place_of(id), F32(0.95)))
    (top, bottom) =
      (player.tab.bounding_box(css(".almanac")), player.tab.bounding_box(css(".toolbar")))
    for (at, reach) in reaches {
      (y, margin) = (F64(player.view.pixel_of(at).y), F64(reach * player.view.scale))
      expect (width, at, top.y + top.height + margin <= y <= bottom.y - margin) == (width, at, true)
    }
  }
}

// Brings three of the longest messages. Frames come quickly, so that much can be tried before they
// go.
fn with_three_messages(has_touch: Bool) -> Player {
  player = Player.with_saved(at_its_most_crowded(), width: 680, height: 500, has_touch: has_touch)
  player.tab.set_frame_rate(40)
  wait(250ms)
  for (from, onto) in [(1, 5), (8, 7), (7, 5)] { player.tip(from, onto) }
  player
}

test "in any window, three long messages, any card and every button are whole and apart" {
  set_time_limit(15m)
  var player = with_three_messages(has_touch: each(true, false))

  // A pointer that's down can go under the messages. It carries a heap, or starts on bare ground.
  start = each(yard.place_of(5), vec2(10, -3.2))
  player.point_at(start.x, start.y)
  player.tab.pointer_down()
  for (width, height) in windows {
    player.resize(width, height)
    for at in [yard.place_of(0), yard.place_of(2), vec2(0.5, 10.5), vec2(18.5, 1.5)] {
      player.point_at(at.x, at.y)
      wait(25ms)
      expect player.tab.count(css(".inspector, .toast")) == 4
      expect (width, at, player.shows_whole("{buttons}, .inspector, .toast", width, height))
        == (width, at, true)
    }
  }
}

test "no message covers a dialog's button" {
  set_time_limit(15m)
  var player = with_three_messages(has_touch: true)
  for (width, height) in [(320, 568), (568, 320), (844, 390), (1024, 705)] {
    player.resize(width, height)
    for opener in ["Start again", "Ledger", "Orders", "How to play"] {
      player.tab.click(opener)
      wait(200ms)
      player.tab.focus(css("dialog > button, dialog button.danger"))
      expect player.messages().size == 3
      expect (
        width,
        opener,
        player.has_any_overlap(css(".toasts"), css("dialog button:not(.toast *)")),
      ) == (width, opener, false)
      player.tab.press("escape")
    }
  }
}
