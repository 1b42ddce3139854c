import ./rules/minerals { Minerals }
import ./testing/worlds { put_heap, with_bare_yard }

type Side = Int where 320 <= it <= 2000
type Zoom = Int where 1 <= it <= 4
type Kilograms = Int where 1 <= it <= 12_000

const bare_yard = with_bare_yard()

// A reload draws each heap at its full size at once.
fn with_heaps(kilograms: [Int]) -> World {
  var world = copy bare_yard
  for weight in kilograms { _ = put_heap(edit world, Minerals { salt: weight * 1000 }) }
  World.restored(world.kept())
}

// The cursor goes by half a plot, and no further north than this.
test "the keyboard reaches every heap, whatever their sizes, the window and the zoom" (
  kilograms: [Kilograms; heap_count],
  width: Side,
  height: Side,
  zoom: Zoom,
) {
  world = with_heaps(kilograms.map(it => Int(it)))
  view = View(vec2(F32(width), F32(height))).zoomed(F32(zoom), Vec2.zero())
  reached = List.filled_by(41, step => heap_at(vec2(F32(step) / 2, -1.5), world, view))
  expect every id in 0..heap_count { reached.has(HeapId(id)) }
}

test "a near miss counts for the heap that it's nearest, and a wide one for none" {
  (world, upright) = (with_heaps([1, 9000]), View(vec2(390, 844)).zoomed(4, Vec2.zero()))
  (small, great) = (upright.to_scene(places.of_heap(0)), upright.to_scene(places.of_heap(1)))

  // The second is just beside the great heap's peak, though it's nearer the small one's place.
  spots = [small + vec2(0.7, 0), great + vec2(0.2, -0.92), small + vec2(1, 0), great + vec2(1.5, 0)]
  expect spots.map(it => heap_at(upright.to_land(it), world, upright))
    == [some(0), some(1), none, none]
}

test "where two great heaps overlap, the pointer is on the one in front" {
  (world, view) = (with_heaps([9000, 9000]), View(vec2(1280, 720)))
  at = view.to_land(view.to_scene(places.of_heap(1)) - vec2(0.9, 0))
  expect to_outline(0, at, world, view) < to_outline(1, at, world, view) < 0
  expect heap_at(at, world, view) == 1
}
