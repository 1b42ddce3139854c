// What the mouse and fingers are taken to be on.
import shading { vec2 }
import test_tabs { css, wait }
import ../places
import ../rules/land
import ../rules/minerals { Minerals }
import ../saved
import ../testing/player { Player }
import ../testing/worlds { Change, drag, put_heap, with_bare_yard }
import ../world { World }

with test_tabs

// ## Heaps, labels and gates

test "a finger that slides from the peak of a large heap down its side is on that heap throughout" {
  set_time_limit(15m)
  var player = Player.paused(World(1), width: 390, height: 844, has_touch: true)
  player.tip_by_finger(0, 2)
  wait(6s)
  player.zoom_in_on(2, "84.37%")

  // Zoomed in, this heap is 96 pixels tall.
  foot = player.view.pixel_of(places.of_heap(2)).to_f64()
  (x, peak) = (foot.x, foot.y - 91.0)
  player.look()
  expect [peak, peak - 10.0].map(y => player.tab.color_at(css("canvas"), x, y).b > 130)
    == [true, false]
  player.tab.finger_down(css("canvas"), x, peak)
  expect player.heap_on_card() == "84.37%"
  player.tab.finger_move(css("canvas"), x, peak + 50.0)
  player.tab.finger_up()
  expect player.grams_in_heaps() == [3_140_800, 9_039_329]
}

test "on a small phone, a touch anywhere on a heap's label shows that heap's card" {
  set_time_limit(15m)
  player = Player.paused(World(1), width: 360, height: 640, has_touch: true)
  for purity in ["75.00%", "84.43%", "97.06%"] {
    box = player.tab.bounding_box(css(".heap-label", text: purity))
    for (across, down) in [(0.03, 0.05), (0.97, 0.05), (0.5, 0.95), (0.03, 0.95), (0.97, 0.95)] {
      player.tab.finger_down(css("canvas"), box.x + box.width * across, box.y + box.height * down)
      expect (across, down, player.heap_on_card()) == (across, down, some(purity))
      player.tab.cancel_touch()
    }
  }
}

// Great heaps beside great and small ones: the tonnes in each, and how many plots tall it's drawn.
const mixed_heaps = [
  (9, 0.95), (1, 0.52), (27, 0.95), (9, 0.95), (1, 0.52), (1, 0.52), (9, 0.95), (3, 0.7), (9, 0.95),
  (9, 0.95),
]

// The first is 99% salt, the next 98%, and so on.
fn with_mixed_heaps() -> Text {
  var world = with_bare_yard()
  for id, (tonnes, _) in mixed_heaps {
    pile = Minerals { salt: tonnes * 10_000 * (99 - id), chalk: tonnes * 10_000 * (1 + id) }
    if put_heap(edit world, pile) != id { panic("The places are used in turn.") }
  }

  saved.write(world, :paused)
}

test "in any window and at any zoom, the card is that of the label or the heap that's seen there" {
  set_time_limit(15m)
  var player = Player.with_saved(with_mixed_heaps())
  for (width, height, is_zoomed) in [
    (320, 568, false), (390, 844, true), (568, 320, false), (1280, 720, false), (844, 390, true),
  ] {
    player.resize(width, height)
    if is_zoomed { player.zoom_in_on(2, "97.00%") }
    labels = player.tab.bounding_boxes(css(".heap-label"))
    bars = player.tab.bounding_boxes(css(".almanac, .toolbar"))
    var tried = 0
    for id, (_, radius) in mixed_heaps {
      (foot, box) = (player.view.pixel_of(places.of_heap(id)).to_f64(), labels[id])
      size = radius * F64(player.view.scale)
      on_heap = [(0.0, -0.9), (-0.7, -0.1), (0.7, -0.1), (0.0, 0.35)].map(
        ((x, y)) => (foot.x + x * size, foot.y + y * size)
      )
      on_label = [(box.x + 1.0, box.y + 1.0), (box.x + box.width - 1.0, box.y + box.height - 1.0)]
      for (x, y) in on_heap + on_label {
        if not (0.0 < x < F64(width) and bars[0].y + bars[0].height < y < bars[1].y) { continue }

        // A label lies over any heap.
        seen = labels.find_where(it => 0.0 <= x - it.x <= it.width and 0.0 <= y - it.y <= it.height)
          else id
        player.tab.point_at(css("canvas"), x, y)
        expect (width, x, y, player.heap_on_card()) == (width, x, y, some("{99 - seen}.00%"))
        tried += 1
      }
    }

    expect tried >= if is_zoomed { 18 } else { 60 }
  }
}

test "a click that trembles from the edge of one heap onto the next is a click on the first" {
  set_time_limit(15m)
  player = Player.paused(World(1))
  edge = player.view.pixel_of(places.of_heap(1) + vec2(0.81, 0)).to_f64()
  for (side, grade) in [(-1.0, "Gray salt"), (1.0, "Flower of salt")] {
    player.tab.point_at(css("canvas"), edge.x + side, edge.y)
    expect player.tab.texts(css(".inspector h2")) == [grade]
  }

  for (is_by_finger, promised) in [(false, 1), (true, 0)] {
    player.drag_pixels((edge.x + 1.0, edge.y), (edge.x - 1.0, edge.y), is_by_finger)
    expect player.tab.count(css(".heap-label")) == 3
    expect player.saved_world().yard.promised.count(id => id == 2) == promised
  }
}

test "a drag from across the works leaves a gate shut, but a click or a trembling tap opens it" {
  set_time_limit(15m)
  player = Player.paused(World(1))
  player.drag([(18, 1.5), (0, 4.5)])
  expect player.saved_world().kept() == World(1).kept() and player.tab.is_checked("Crew")

  if each(true, false) {
    player.click(0, 4.5)
  } else {
    player.touch(0, 4.5)
    player.tab.finger_up()
  }

  expect player.saved_world().works.walls.at(land.south_from(0, 4)) is :open_gate(_)
  expect not player.tab.is_checked("Crew")
}

// ## When the picture moves under a pointer

test "once the wheel has left the pointer on bare ground, the card offers no tip and none is made" {
  set_time_limit(15m)
  var player = Player.paused(World(1), width: 1280, height: 720)
  player.zoom_in_on(1, "84.43%")
  player.hold_heap(0, 2)
  player.tab.point_at(css("canvas"), 740.0, 140.0)
  expect player.tab.is_visible("Let go to tip")
  player.wheel_out()
  expect not player.tab.is_visible(css(".inspector"))
  player.tab.pointer_up()
  expect player.grams_in_heaps() == [5_200_000, 3_140_800, 3_839_329]
}

test "with any tool, letting go after the wheel has zoomed acts on what's under the pointer now" {
  set_time_limit(15m)
  var world = World(1)
  player = Player.paused(world, width: 1280, height: 720)
  for change in [Change.tip, :work_gate, :build, :fit_gate, :dig] {
    player.tab.click(change.tool.label)
    player.point_at(change.from.x, change.from.y)
    player.tab.pointer_down()

    // The pointer goes to where its goal will be, once the wheel has zoomed out again.
    player.wheel_in()
    player.point_at(change.to.x, change.to.y)
    player.wheel_out()
    player.tab.pointer_up()
    _ = drag(edit world, change.tool, [change.from, change.to])
    expect (change, player.saved_world().works == world.works) == (change, true)
    wait(6s)
  }
}

type Shift = wheel | plus_key | resize

test "however the picture moves under a still mouse, the card is as if the mouse had just moved" {
  set_time_limit(15m)
  var player = Player.paused(World(1), width: 1280, height: 720)
  player.tab.focus(css("canvas"))
  for shift in Shift.all {
    pixel = player.view.pixel_of(vec2(18.5, 1.5)).to_f64()
    player.tab.point_at(css("canvas"), pixel.x, pixel.y)
    expect player.tab.texts(css(".inspector h2")) == ["Salt is settling"]
    match shift {
      :wheel => player.wheel_in()
      :plus_key => for _ in 0..3 { player.tab.press("+") }
      :resize => player.resize(1600, 720)
    }

    card = player.tab.texts(css(".inspector"))
    player.tab.point_at(css("canvas"), pixel.x + 1.0, pixel.y)
    expect (shift, card) == (shift, player.tab.texts(css(".inspector")))
    expect not card[0].contains("Salt is settling")
    player.wheel_out()
  }
}
