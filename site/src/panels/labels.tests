import test_tabs { BoundingBox, css, wait }
import ../player { Player }

with test_tabs

// Words that are nearer than this run together.
fn with_margin(box: BoundingBox) -> BoundingBox {
  BoundingBox { ..box, x: box.x - 4.0, width: box.width + 8.0 }
}

fn are_apart(boxes: [BoundingBox]) -> Bool {
  every later in 0..boxes.size {
    every earlier in 0..later { not with_margin(boxes[earlier]).overlaps(boxes[later]) }
  }
}

test "on a phone held sideways, the heaps' labels stand apart" {
  set_time_limit(15m)
  player = Player(width: 780, height: 390)
  expect are_apart(player.tab.bounding_boxes(css(".heap-label")))
}
