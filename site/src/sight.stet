// Where the heaps and their labels are seen. The picture, the labels and the pointer all go by
// this, so a pointer is on what the player sees under it.
import shading { Vec2, sqrt, vec2 }
import ./draw/view { View }
import ./panels/wording
import ./places
import ./rules/stock { HeapId, heap_count }
import ./world { World }

// A miss is near if it's within this many plots of a heap's place, or else of its outline.
const near_place: F32 = 0.85
const near_outline: F32 = 0.15

// In plots. A heap is as tall as this too.
pub fn radius_of(id: Int, world: World) -> F32 {
  min(0.1 + 0.42 * world.yard.scenery.shown_tonnes[id].cbrt(), 0.95)
}

// The distance to the outline of a heap whose radius is 1, with y running up from its foot.
pub fn to_cone(at: Vec2) -> F32 {
  above_slope = (sqrt(at.x * at.x + 0.03) * 1.15 + at.y - 1.2) * 0.65
  beyond_foot = (vec2(at.x, min(at.y, 0) * 2.2).length() - 1) * 0.5
  max(above_slope, beyond_foot)
}

// A box in the window, in pixels. Its letters are as high as it is.
pub data Label { words: Text, top_left: Vec2, size: Vec2 }

pub fn label_of(id: HeapId, world: World, view: View) -> Label {
  (window, spacing) = (view.camera.size * view.scale, places.heap_spacing * view.scale)
  height = min((max(window.x, window.y) / 100).clamp(9, 13), spacing * 0.39)
  words = wording.purity(world.works.stock.heaps[id])
  size = vec2(F32(words.size) * 0.6, 1) * height

  // Where the heaps are close side by side, every other label drops to a second row.
  is_dropped = id % 2 == 0 and not view.is_turned and spacing < height * 5
  below = view.scale * 0.4 + height * if is_dropped { 1.7 } else { 0.2 }
  Label { words, top_left: view.pixel_of(places.of_heap(id)) + vec2(size.x / -2, below), size }
}

fn Label.covers(self, pixel: Vec2) -> Bool {
  within = pixel - @top_left
  0 <= within.x <= @size.x and 0 <= within.y <= @size.y
}

// The heap that a pointer is on, at a place on the land. Labels lie over heaps, and a later heap is
// drawn over an earlier one. Where there's neither, a near miss counts for the nearest.
pub fn heap_at(at: Vec2, world: World, view: View) -> HeapId? {
  standing = List
    .filled_by(heap_count, id => HeapId(id))
    .filter(id => world.works.stock.heaps[id].weight() > 0)
  pixel = view.pixel_of(at)
  standing.last_where(id => label_of(id, world, view).covers(pixel))
    else standing.last_where(id => to_outline(id, at, world, view) <= 0)
    else standing
      .filter(
        id => (places.of_heap(id) - at).length() < near_place
          or to_outline(id, at, world, view) < near_outline
      )
      .min_by(id => to_outline(id, at, world, view))
}

// In plots, and negative inside the heap.
fn to_outline(id: HeapId, at: Vec2, world: World, view: View) -> F32 {
  radius = radius_of(id, world)
  to_cone((view.to_scene(at) - view.to_scene(places.of_heap(id))) * vec2(1, -1) / radius) * radius
}
