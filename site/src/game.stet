// The works that are being played, the hand on them, and the only ways to change them.
import browser
import shading { Vec2, vec2 }
import extra/gestures { Motion, Pointers }
import ./camera
import ./draw/view { View }
import ./hand { Deed, Hand, Tool }
import ./news
import ./rules/land
import ./world { Pace, World }

part game/presses

pub var pace = Pace.steady
pub var world = new_world()
pub var hand = Hand(View(camera.window))

pub fn new_world() -> World { World(Random.below(1_000_000)) }

// Puts other works in the place of these.
pub fn resume(take other: World, chosen: Pace) {
  (@world, @pace) = (other, chosen)
  take_new_hand()
  news.celebrate.stop()
}

pub fn advance(seconds: F64, is_held: Bool) {
  camera.fit_window()
  keep_aim()
  already_filled = @world.yard.orders.filled.size
  @world.advance(seconds, pace: if is_held { 0 } else { @pace.times })
  news.tell_of_orders(@world.yard.orders, already_filled)
}

pub fn set_pace(chosen: Pace) { @pace = chosen }

pub fn set_crew_working(is_working: Bool) { @world.set_crew_working(is_working) }

// Acts on what a stroke has done, however it came to an end.
fn heed(deed: Deed?) {
  done = deed else return
  if done is :worked_gate | :raked(_) { take_over() }
  news.tell_of_deed(done, @world.yard.orders)
}

// A player who works a gate or rakes has taken over from the crew, and is shown what's now due.
fn take_over() {
  if @world.crew.is_working {
    set_crew_working(false)
    news.tell_of_takeover()
  }

  @world.review()
}
