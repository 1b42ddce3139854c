// The page's state, and the only ways to change it.
import shading { Vec2, vec2 }
import ./draw/view { View }
import ./hand { Hand }
import ./world { World }

pub var world = World(Random.below(1_000_000))
pub var hand = Hand()

pub fn current_view() -> View {
  (width, height) = Window.size()
  View(vec2(F32(width), F32(height)))
}

pub fn advance(seconds: F64) { @world.advance(seconds) }

fn place_of(event: PointerEvent) -> Vec2 {
  current_view().land_under(vec2(F32(event.x), F32(event.y)))
}

pub fn press(event: PointerEvent) {
  if event.button == 0 { @hand.press(place_of(event)) }
}

pub fn move_pointer(event: PointerEvent) { @hand.move_to(place_of(event)) }

pub fn release() { @hand.release(edit @world) }
