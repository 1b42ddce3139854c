// The page's state, and the only ways to change it.
import shading { Vec2, vec2 }
import widgets/toasts
import ./draw/view { View }
import ./hand { Hand, Tool }
import ./panels/wording
import ./world { World }

pub table Pace | label: Str     | times: Int {
  paused       | "Pause"        | 0
  steady       | "Play"         | 1
  quick        | "Fast forward" | 4
}

pub var pace = Pace.steady
pub var world = World(Random.below(1_000_000))
pub var hand = Hand()
pub var viewpoint = fit_to_window()

fn fit_to_window() -> View {
  (width, height) = Window.size()
  View(vec2(F32(width), F32(height)))
}

// The works are held still while the player reads how to play.
pub fn advance(seconds: F64, is_held: Bool) {
  @viewpoint = fit_to_window()
  @world.advance(seconds, pace: if is_held { 0 } else { @pace.times })
}

pub fn pick_up(tool: Tool) { @hand.pick_up(tool) }

fn place_of(event: PointerEvent) -> Vec2 { @viewpoint.land_under(vec2(F32(event.x), F32(event.y))) }

pub fn press(event: PointerEvent) {
  if event.button == 0 { @hand.press(place_of(event), edit @world) }
}

pub fn move_pointer(event: PointerEvent) { @hand.move_to(place_of(event), edit @world) }

pub fn cancel() { @hand.cancel() }

pub fn release() {
  deed = @hand.release(edit @world)
  if deed is not none and @world.crew.is_working {
    set_crew_working(false)
    toasts.show("The works are yours. Switch the crew on to hand them back.")
  }

  if deed is some(:raked(pile)) { toasts.show("You raked {wording.heap_summary(pile)}") }
  @world.review()
}

pub fn set_crew_working(is_working: Bool) {
  @world.crew.set_working(is_working, @world.works.walls)
}

pub fn set_pace(chosen: Pace) { @pace = chosen }
