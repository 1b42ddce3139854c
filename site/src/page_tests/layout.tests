// What may cover what: how the bars, the card, the messages, the labels and the works share the
// window. A phone's window is tried both with a touch screen and without, since the styles differ.
import shading { vec2 }
import test_tabs { BoundingBox, css, wait }
import ../panels/card_size
import ../places
import ../rules/land { south_from }
import ../rules/minerals { Minerals }
import ../rules/plan
import ../rules/stock { heap_count }
import ../saved
import ../testing/player { Player }
import ../testing/saves { add_to }
import ../testing/worlds { put_heap, with_bare_yard }
import ../world { World }

with test_tabs

// Phones, tablets and desktops, and the sizes on either side of where the styles change.
const windows = [
  (320, 568), (360, 640), (390, 780), (390, 844), (513, 568), (568, 569), (768, 1024), (568, 320),
  (640, 360), (673, 320), (680, 500), (761, 481), (780, 390), (844, 390), (897, 320), (932, 430),
  (1024, 400), (1024, 705), (1280, 720),
]

const buttons = ".almanac button, .toolbar button, .crew"
const bars = ".almanac > *, .toolbar > *"

fn is_in_window(box: BoundingBox, width: Int, height: Int) -> Bool {
  0.0 <= box.x <= F64(width) - box.width and 0.0 <= box.y <= F64(height) - box.height
}

// Whether each of these things is wholly in the window, and none lies over another.
fn Player.shows_whole(self, selector: Str, width: Int, height: Int) -> Bool {
  boxes = @tab.bounding_boxes(css(selector))
  every later, box in boxes {
    is_in_window(box, width, height) and not boxes[..later].any(it => it.overlaps(box))
  }
}

// The yard is full of heaps that have the wordiest card, and the coins have six digits.
fn at_its_most_crowded() -> Text {
  var world = with_bare_yard()
  for k in 0..heap_count {
    id = put_heap(edit world, Minerals { salt: 2_300_000, bitter: 1_700_000 })
    if k % 3 == 0 { _ = world.toggle_promise(id) }
  }

  add_to(saved.write(world, :paused), "yard", "coins", 100_000)
}

// ## The bars

test "in any window, the bars hide none of the works, and their buttons are whole and easy to tap" {
  set_time_limit(15m)
  has_touch = each(true, false)
  var player =
    Player.with_saved(at_its_most_crowded(), width: 320, height: 568, has_touch: has_touch)
  for (width, height) in windows {
    player.resize(width, height)
    expect (width, player.shows_whole("{buttons}, .title, .forecast", width, height))
      == (width, true)
    for box in player.tab.bounding_boxes(css(buttons)) {
      expect (width, min(box.width, box.height) >= if has_touch { 44.0 } else { 28.0 })
        == (width, true)
    }

    expect (width, player.tab.bounding_box("Orders").width >= 40.0) == (width, true)

    // A gate may stand on any edge, and the greatest heap reaches nearly a plot from its place.
    reaches = land.edges.map(edge => (places.of_edge(edge), F32(0.5)))
      + land.corners.map(corner => (places.of_corner(corner), F32(0.25)))
      + List.filled_by(heap_count, id => (places.of_heap(id), F32(0.95)))
    (top, bottom) =
      (player.tab.bounding_box(css(".almanac")), player.tab.bounding_box(css(".toolbar")))
    for (at, reach) in reaches {
      (y, margin) = (F64(player.view.pixel_of(at).y), F64(reach * player.view.scale))
      expect (width, at, top.y + top.height + margin <= y <= bottom.y - margin) == (width, at, true)
    }
  }
}

// ## The card

// Whether the card fits a height in rem that card_size.stet gives, with less than a line to spare.
fn Player.has_card_as_tall_as(self, rem: F64) -> Bool {
  spare = F64(card_size.pixels(rem)) - @tab.bounding_box(css(".inspector")).height
  0.0 <= spare < 16.0
}

// A touch screen has larger words. Each window is one in which that card is at its tallest.
test "the card has the sizes that the rest of the layout is worked out from" {
  set_time_limit(15m)
  var player = Player.with_saved(at_its_most_crowded(), width: 1280, height: 720, has_touch: true)
  player.point_at_heap(3)
  expect player.tab.bounding_box(css(".inspector")).width == F64(card_size.pixels(card_size.width))
  expect player.has_card_as_tall_as(card_size.tallest_at_side)

  player.resize(360, 640)
  player.point_at_heap(3)
  expect player.has_card_as_tall_as(card_size.tallest_across)

  player.resize(320, 568)
  player.point_at(18.5, 1.5)
  expect player.has_card_as_tall_as(card_size.tallest_across_for_pond)
}

test "in a phone's window, the card doesn't hide the sea gate that has just been clicked or tapped" {
  set_time_limit(15m)
  has_touch = each(true, false)
  player = Player(width: 360, height: 640, has_touch: has_touch)

  // A mouse that's left where the message comes up would leave the works, and take the card away.
  player.tab.hover("Pause")
  if has_touch { player.tap(0.3, 4.5) } else { player.click(0.3, 4.5) }
  expect player.tab.is_visible(css(".inspector"))
  expect not player.is_under(css(".inspector"), 0, 4.5)
}

test "upright or sideways, the card keeps clear of the plot that it tells of, and of the bars" {
  set_time_limit(15m)
  (width, height) = each((360, 640), (640, 360), (1024, 768))
  player = Player(width: width, height: height)
  player.tab.click("Pause")
  for x in [0, 2, 4, 10, 19] {
    for y in [1, 5, 9] {
      player.point_at(F32(x) + 0.5, F32(y) + 0.5)
      for side in 0..=1 {
        expect not player.is_under(css(".inspector"), F32(x + side), F32(y + side))
      }

      card = player.tab.bounding_box(css(".inspector"))
      (top, bottom) =
        (player.tab.bounding_box(css(".almanac")), player.tab.bounding_box(css(".toolbar")))
      expect top.y + top.height <= card.y and card.y + card.height <= bottom.y
    }
  }
}

test "in any window, a heap's card names its order clear of the heap and the top bar" {
  set_time_limit(15m)
  var player = Player.with_saved(at_its_most_crowded())
  for (width, height) in windows {
    player.resize(width, height)
    for id in [0, 9] {
      at = places.of_heap(id) - 0.5
      player.point_at(at.x, at.y)
      expect player.tab.is_visible(
        "It's 42.50% bitter salts and suits the order for bitter salts. Promised."
      )
      card = player.tab.bounding_box(css(".inspector"))
      expect (width, id, player.is_under(css(".inspector"), at.x, at.y)) == (width, id, false)
      expect (width, id, card.overlaps(player.tab.bounding_box(css(".almanac"))))
        == (width, id, false)
    }
  }
}

test "in any window, the card of a tip names its order clear of the heap and the top bar" {
  set_time_limit(15m)
  var player = Player.with_saved(at_its_most_crowded())
  for (width, height) in windows {
    player.resize(width, height)
    player.hold_heap(5, 4)
    for id in [1, 4, 8] {
      at = places.of_heap(id) - 0.5
      player.point_at(at.x, at.y)
      expect player.tab.is_visible(
        "Together they make 8,000 kg, 57.50% pure. Spoil, worth 0 coins. It's 42.50% bitter salts and suits the order for bitter salts."
      )
      card = player.tab.bounding_box(css(".inspector"))
      expect (width, id, player.is_under(css(".inspector"), at.x, at.y)) == (width, id, false)
      expect (width, id, card.overlaps(player.tab.bounding_box(css(".almanac"))))
        == (width, id, false)
    }

    player.point_at_heap(5)
    player.tab.pointer_up()
  }
}

test "in an upright phone's window, the price of a year's salt in one heap stands clear of its grade" {
  set_time_limit(15m)
  var world = with_bare_yard()
  ids = [0, 1].map(_ => put_heap(edit world, Minerals { salt: 1_200_000_000 }))
  var player = Player.paused(world, has_touch: each(true, false))
  player.tip(ids[0], ids[1])
  for (width, height) in windows.filter(((across, _)) => across <= 390) {
    player.resize(width, height)
    player.point_at_heap(ids[1])
    expect player.tab.is_visible("100.00% pure, worth 240,000 coins.")
    expect not player.tab.bounding_box(css(".inspector h2"))
      .overlaps(player.tab.bounding_box(css(".verdict")))
  }
}

// ## Messages

test "in a phone's window, no message hides a tip's card, and the bars hide no gate or heap" {
  set_time_limit(15m)
  is_by_finger = each(true, false)
  var player = Player.with_saved(none, width: 320, height: 568, has_touch: is_by_finger)
  gates = land.edges.filter(edge => plan.starting_walls().at(edge).is_gate())
  for (width, height) in [(320, 568), (568, 320), (360, 640), (640, 360), (390, 844), (844, 390)] {
    player.resize(width, height)
    player.tab.click("Pause")
    if is_by_finger { player.tip_by_finger(1, 2) } else { player.tip(1, 2) }
    wait(250ms)
    if is_by_finger { player.hold_heap_by_finger(0, 2) } else { player.hold_heap(0, 2) }
    wait(250ms)
    expect player.messages()
      .has("Together they make 6,980 kg, 91.38% pure. Kitchen salt, worth 349 coins.")
    expect player.tab.texts(css(".outcome"))
      == ["Together they make 12,180 kg, 84.38% pure. Gray salt, worth 243 coins."]
    expect (width, player.has_any_overlap(css(".inspector"), css("{bars}, .toast")))
      == (width, false)
    expect (width, player.has_any_overlap(css(".toast"), css(buttons))) == (width, false)

    if is_by_finger { player.tab.finger_up() } else { player.tab.pointer_up() }
    player.tab.hover("Pause")
    wait(9s)
    for at in gates.map(places.of_edge) + List.filled_by(heap_count, id => places.of_heap(id)) {
      expect (width, at, player.is_under(css(bars), at.x, at.y)) == (width, at, false)
    }

    player.tab.click("Start again")
    player.tab.click("Yes, start again")
  }
}

// Brings three of the longest messages. Frames come quickly, so that much can be tried before they
// go.
fn with_three_messages(has_touch: Bool) -> Player {
  player = Player.with_saved(at_its_most_crowded(), width: 680, height: 500, has_touch: has_touch)
  player.tab.set_frame_rate(40)
  wait(250ms)
  for (from, onto) in [(1, 5), (8, 7), (7, 5)] { player.tip(from, onto) }
  player
}

test "in any window, three long messages, any card and every button are whole and apart" {
  set_time_limit(15m)
  var player = with_three_messages(has_touch: each(true, false))

  // A pointer that's down can go under the messages. It carries a heap, or starts on bare ground.
  start = each(places.of_heap(5), vec2(10, -3.2))
  player.point_at(start.x, start.y)
  player.tab.pointer_down()

  // The messages would fade before all the windows had been tried, so each run has half.
  for (width, height) in windows.chunks(10).list()[each(0, 1)] {
    player.resize(width, height)
    for at in [places.of_heap(0), places.of_heap(2), vec2(0.5, 10.5), vec2(18.5, 1.5)] {
      player.point_at(at.x, at.y)
      wait(25ms)
      expect player.tab.count(css(".inspector, .toast")) == 4
      expect (width, at, player.shows_whole("{buttons}, .inspector, .toast", width, height))
        == (width, at, true)
    }
  }
}

test "no message covers a dialog's button" {
  set_time_limit(15m)
  var player = with_three_messages(has_touch: true)
  for (width, height) in [(320, 568), (568, 320), (844, 390), (1024, 705)] {
    player.resize(width, height)
    for opener in ["Start again", "Ledger", "Orders", "How to play"] {
      player.tab.click(opener)
      wait(200ms)
      player.tab.focus(css("dialog > button, dialog button.danger"))
      expect player.messages().size == 3
      expect (
        width,
        opener,
        player.has_any_overlap(css(".toasts"), css("dialog button:not(.toast *)")),
      ) == (width, opener, false)
      player.tab.press("escape")
    }
  }
}

// ## Hints

test "in a phone's window, neither the message nor the hint to fill lies where the card is" {
  set_time_limit(15m)
  player = Player(width: 390, height: 780, has_touch: each(true, false))
  player.click(20, 1.5)
  player.point_at(18, 1.5)
  wait(250ms)
  expect player.messages() == ["The works are yours. Switch the crew on to hand them back."]
  expect not player.has_any_overlap(css(".inspector"), css(".toast"))
  expect not player.has_any_overlap(css(".inspector"), css(".hint", text: "Fill"))

  // With the message gone, the card is back at the top, and the hint is still at its gate.
  wait(6s)
  expect player.messages().is_empty() and player.tab.bounding_box(css(".inspector")).y < 70.0
  expect not player.has_any_overlap(css(".inspector"), css(".hint", text: "Fill"))
  expect player.distance_to(css(".hint", text: "Fill"), 0, 4.5) < 1.1
}

// Left alone since the first morning, the works have hints from the sea to the pans.
fn with_many_hints() -> World {
  var world = World(1)
  world.set_crew_working(false)
  for edge in [south_from(7, 2), south_from(11, 6), south_from(20, 1)] { world.walls().open(edge) }
  world.advance(45.0)
  world
}

test "wherever the card is, no message covers it, and every hint shows clear of it" {
  set_time_limit(15m)
  (width, height) = each((390, 780), (360, 640), (780, 390), (640, 360), (1024, 768))
  player = Player.paused(with_many_hints(), width: width, height: height)
  player.tab.click("Rake")
  expect Set.of(player.tab.texts(css(".hint"))).size == 4
  for messages in 0..=3 {
    // Each stroke rakes a plot of chalk, and brings a message.
    wait(6s)
    for k in 0..messages { player.click(8.5 + F32(k), F32(messages) - 0.5) }
    var tried = 0
    for (x, y) in [(0.5, 9.5), (0.5, 1.5), (3.6, -1.75), (6.5, 4.5), (10.5, 1.5), (19.5, 0.5)] {
      (across, down) = (F32(x), F32(y))

      // A place that's under a message can't be pointed at. With no card, messages are where they
      // are for any place but those on the left.
      player.tab.hover("Pause")
      if messages > 0 and player.is_under(css(".toasts"), across, down) { continue }
      player.point_at(across, down)
      wait(500ms)
      expect player.messages().size == messages
      expect (
        messages,
        x,
        messages > 0 and player.has_any_overlap(css(".inspector"), css(".toast")),
      ) == (messages, x, false)
      expect (messages, x, player.has_any_overlap(css(".inspector"), css(".hint")))
        == (messages, x, false)
      expect not player.is_under(css(".inspector"), across, down)
      expect not player.has_any_overlap(css(".inspector"), css(".almanac, .toolbar"))
      expect player.tab.bounding_boxes(css(".hint")).all(box => is_in_window(box, width, height))
      tried += 1
    }

    expect tried >= 2
  }
}

// ## The heaps' labels

// Words that are nearer than this run together.
fn with_margin(box: BoundingBox) -> BoundingBox {
  BoundingBox { ..box, x: box.x - 4.0, width: box.width + 8.0 }
}

fn are_apart(boxes: [BoundingBox]) -> Bool {
  every later in 0..boxes.size {
    every earlier in 0..later { not with_margin(boxes[earlier]).overlaps(boxes[later]) }
  }
}

test "in a phone's window, held sideways, the heaps' labels stand apart" {
  set_time_limit(15m)
  player = Player(width: 780, height: 390, has_touch: each(true, false))
  expect are_apart(player.tab.bounding_boxes(css(".heap-label")))
}

// Every heap is pure salt, which has the widest label.
fn with_full_yard() -> World {
  var world = with_bare_yard()
  for _ in 0..heap_count { _ = put_heap(edit world, Minerals { salt: 2000 }) }
  world
}

test "in any window, a full yard's labels stand apart, each by its own heap" {
  set_time_limit(15m)
  var player = Player.paused(with_full_yard())
  expect player.heap_labels() == ["100.00%"; heap_count]
  for width in [320, 390, 568, 680, 780, 932, 1280, 1600] {
    for height in [320, 390, 500, 640, 900] {
      player.resize(width, height)
      boxes = player.tab.bounding_boxes(css(".heap-label"))
      expect (width, height, are_apart(boxes)) == (width, height, true)
      for id, box in boxes {
        top = player.view.land_under(vec2(F32(box.x + box.width / 2.0), F32(box.y)))
        expect (top.x - places.of_heap(id).x).abs() < 0.6 and top.y < 0
      }
    }
  }
}
