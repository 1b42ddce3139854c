import test_tabs { BoundingBox, css, wait }
import ../rules/land { south_from }
import ../rules/minerals { Minerals }
import ../rules/stock { heap_count }
import ../testing/player { Player }
import ../testing/worlds { put_heap, with_bare_yard }
import ../world { World }
import ../yard

with test_tabs

// Words that are nearer than this run together.
fn with_margin(box: BoundingBox) -> BoundingBox {
  BoundingBox { ..box, x: box.x - 4.0, width: box.width + 8.0 }
}

fn are_apart(boxes: [BoundingBox]) -> Bool {
  every later in 0..boxes.size {
    every earlier in 0..later { not with_margin(boxes[earlier]).overlaps(boxes[later]) }
  }
}

test "on a phone held sideways, the heaps' labels stand apart" {
  set_time_limit(15m)
  player = Player(width: 780, height: 390)
  expect are_apart(player.tab.bounding_boxes(css(".heap-label")))
}

// Every heap is pure salt, which has the widest label.
fn with_full_yard() -> World {
  var world = with_bare_yard()
  for _ in 0..heap_count { _ = put_heap(edit world, Minerals { salt: 2000 }) }
  world
}

test "in any window, a full yard's labels stand apart, each by its own heap" {
  set_time_limit(15m)
  var player = Player.paused(with_full_yard())
  expect player.heap_labels() == ["100.00%"; heap_count]
  for width in [320, 390, 568, 680, 780, 932, 1280, 1600] {
    for height in [320, 390, 500, 640, 900] {
      player.resize(width, height)
      boxes = player.tab.bounding_boxes(css(".heap-label"))
      expect (width, height, are_apart(boxes)) == (width, height, true)
      for id, box in boxes {
        top = player.view.land_under(vec2(F32(box.x + box.width / 2.0), F32(box.y)))
        expect (top.x - yard.place_of(id).x).abs() < 0.6 and top.y < 0
      }
    }
  }
}

test "on a phone, neither the message nor the hint to fill lies where the card is" {
  set_time_limit(15m)
  player = Player(width: 390, height: 780)
  player.click(20, 1.5)
  player.point_at(18, 1.5)
  wait(250ms)
  expect player.messages() == ["The works are yours. Switch the crew on to hand them back."]
  expect not player.has_any_overlap(css(".inspector"), css(".toast"))
  expect not player.has_any_overlap(css(".inspector"), css(".hint", text: "Fill"))

  // With the message gone, the card is back at the top, and the hint is still at its gate.
  wait(6s)
  expect player.messages().is_empty() and player.tab.bounding_box(css(".inspector")).y < 70.0
  expect not player.has_any_overlap(css(".inspector"), css(".hint", text: "Fill"))
  expect player.distance_to(css(".hint", text: "Fill"), 0, 4.5) < 1.1
}

// Left alone since the first morning, the works have hints from the sea to the pans.
fn with_many_hints() -> World {
  var world = World(1)
  world.set_crew_working(false)
  for edge in [south_from(7, 2), south_from(11, 6), south_from(20, 1)] { world.walls().open(edge) }
  world.advance(45.0)
  world
}

test "wherever the card is, no message covers it, and every hint shows clear of it" {
  set_time_limit(15m)
  (width, height) = each((390, 780), (360, 640), (780, 390), (640, 360), (1024, 768))
  player = Player.paused(with_many_hints(), width: width, height: height)
  player.tab.click("Rake")
  expect Set.of(player.tab.texts(css(".hint"))).size == 4
  for messages in 0..=3 {
    // Each stroke rakes a plot of chalk, and brings a message.
    wait(6s)
    for k in 0..messages { player.click(8.5 + F32(k), F32(messages) - 0.5) }
    var tried = 0
    for (x, y) in [(0.5, 9.5), (0.5, 1.5), (3.6, -1.75), (6.5, 4.5), (10.5, 1.5), (19.5, 0.5)] {
      (across, down) = (F32(x), F32(y))

      // A place that's under a message can't be pointed at. With no card, messages are where they
      // are for any place but those on the left.
      player.tab.hover("Pause")
      if messages > 0 and player.is_under(css(".toasts"), across, down) { continue }
      player.point_at(across, down)
      wait(500ms)
      expect player.messages().size == messages
      expect (
        messages,
        x,
        messages > 0 and player.has_any_overlap(css(".inspector"), css(".toast")),
      ) == (messages, x, false)
      expect (messages, x, player.has_any_overlap(css(".inspector"), css(".hint")))
        == (messages, x, false)
      expect not player.is_under(css(".inspector"), across, down)
      expect not player.has_any_overlap(css(".inspector"), css(".almanac, .toolbar"))
      expect player.tab.bounding_boxes(css(".hint")).all(box => is_in_window(box, width, height))
      tried += 1
    }

    expect tried >= 2
  }
}

pub fn is_in_window(box: BoundingBox, width: Int, height: Int) -> Bool {
  0.0 <= box.x <= F64(width) - box.width and 0.0 <= box.y <= F64(height) - box.height
}
