// The page's state, and the only ways to change it.
import shading { Vec2, vec2 }
import extra/gestures { Motion, Pointers }
import ./camera
import ./draw/view { View }
import ./hand { Deed, Hand, Tool }
import ./news
import ./rules/land
import ./world { Pace, World }

pub var pace = Pace.steady
pub var world = new_world()
pub var hand = Hand(View(camera.window))
pub var strokes_ended = 0
var pointers = Pointers()

// Where a press came down, until its stroke starts. A finger's waits for it to slide or lift, since
// it may be half of a pinch. But it takes hold of a heap at once, as that changes nothing yet.
var landing: Vec2? = none

// The pixel of the mouse, or of a finger that's down, while it has the hand.
var pointer: Vec2? = none

// Where the arrow keys have got to, and whether it's they that have the hand.
var cursor = vec2(10, 4.5)
pub var is_keyed = false

pub fn new_world() -> World { World(Random.below(1_000_000)) }

// Puts other works in the place of these. A stroke that's under way goes with the old ones.
pub fn resume(take other: World, chosen: Pace) {
  (@world, @pace) = (other, chosen)
  (@hand, @landing, @pointer, @is_keyed) = (Hand(camera.viewpoint), none, none, false)
  news.celebrate.stop()
}

pub fn advance(seconds: F64, is_held: Bool) {
  camera.fit_window()
  keep_aim()
  already_filled = @world.yard.orders.filled.size
  @world.advance(seconds, pace: if is_held { 0 } else { @pace.times })
  news.tell_of_orders(@world.yard.orders, already_filled)
}

pub fn set_pace(chosen: Pace) { @pace = chosen }

pub fn set_crew_working(is_working: Bool) { @world.set_crew_working(is_working) }

pub fn pick_up(tool: Tool) {
  @landing = none
  heed(@hand.pick_up(tool, edit @world))
}

// Acts on what a stroke has done, however it came to an end.
fn heed(deed: Deed?) {
  done = deed else return
  if done is :worked_gate | :raked(_) { take_over() }
  news.tell_of_deed(done, @world.yard.orders)
}

// A player who works a gate or rakes has taken over from the crew, and is shown what's now due.
fn take_over() {
  if @world.crew.is_working {
    set_crew_working(false)
    news.tell_of_takeover()
  }

  @world.review()
}

// ## The pointer

fn pixel_of(event: PointerEvent) -> Vec2 { vec2(F32(event.x), F32(event.y)) }

fn place_of(event: PointerEvent) -> Vec2 { camera.viewpoint.land_under(pixel_of(event)) }

fn aim(event: PointerEvent) {
  @pointer = pixel_of(event)
  @hand.move_to(place_of(event), edit @world)
}

// The picture can move under a pointer that's still, and the hand stays with the pointer.
fn keep_aim() {
  if @hand.view == camera.viewpoint { return }
  @hand.look_through(camera.viewpoint, @pointer, edit @world)
  if @landing is not none { @landing = @hand.at }
}

// A second finger turns a stroke into a pinch. `drop_drag` is for one that lands off the picture.
pub fn press(event: PointerEvent) {
  if event.button != 0 { return }
  @pointers.press(event)
  break_off()
  if @pointers.count() > 1 { return }
  aim(event)
  @landing = place_of(event)
  if not event.touch or @hand.grip_at(place_of(event), @world) is not none { start_stroke() }
}

fn start_stroke() {
  if @landing.take() is some(at) { @hand.press(at, edit @world) }
}

// Breaks off a stroke, or a press that's about to start one. If there's neither, the card stays.
pub fn drop_drag() {
  if @landing is not none or @hand.is_in_stroke() { break_off() }
}

// The player has backed out, so a pointer that's still down doesn't even move the view.
pub fn back_out() {
  drop_drag()
  @pointers = Pointers()
}

// Another tab has the works, and any heap that was being raked is finished there. There's no news
// of it here.
pub fn lose_works() { _ = @hand.cancel(edit @world) }

fn break_off() {
  (@landing, @pointer, @is_keyed) = (none, none, false)
  heed(@hand.cancel(edit @world))
}

// With Tend, a drag that doesn't start on a heap moves the view, if it's zoomed in.
pub fn move_pointer(event: PointerEvent) {
  leave_keys()
  can_drag_view = @hand.tool == :tend and not @hand.is_holding_heap() and camera.is_zoomed_in()
  if @pointers.move(event) is some(motion) {
    if motion.pointer_count > 1 or can_drag_view {
      break_off()
      return move_view(motion)
    }

    start_stroke()
  } else if @hand.is_holding_heap() {
    // This may still be a click. Heaps touch, so a tremble could otherwise tip one onto the next.
    return
  }

  aim(event)
}

pub fn release(event: PointerEvent) {
  @pointers.lift(event)
  start_stroke()
  end_stroke()
  if event.touch { @pointer = none }
}

fn end_stroke() {
  heed(@hand.release(edit @world))

  // Building is no deed, but it changes what's due.
  @world.review()
  @strokes_ended += 1
}

pub fn cancel(event: PointerEvent) {
  @pointers.cancel(event)
  break_off()
}

pub fn turn_wheel(event: PointerEvent) { move_view(gestures.wheel(event, always_zooms: true)) }

fn move_view(motion: Motion) {
  camera.follow(motion)
  keep_aim()
}

// ## The keyboard

// The arrows move the hand, and Space is its button. A pointer that's down keeps the hand.
pub fn press_key(event: KeyEvent) {
  if @pointers.count() > 0 or event.ctrl or event.alt or event.meta { return }
  match event.key {
    "ArrowLeft" => move_cursor(vec2(-1, 0))
    "ArrowRight" => move_cursor(vec2(1, 0))
    "ArrowUp" => move_cursor(vec2(0, -1))
    "ArrowDown" => move_cursor(vec2(0, 1))
    // A cursor that's hidden is only shown, so that no tool is used where the player can't see it.
    " " if not @is_keyed => move_cursor(Vec2.zero())
    " " => if not event.repeat { @hand.press(@cursor, edit @world) }
    else => {
      move_view(gestures.key(event, F64(camera.window.x), F64(camera.window.y)) else return)
      if @is_keyed { follow_cursor() }
    }
  }

  event.prevent_default()
}

pub fn release_key(event: KeyEvent) {
  if event.key == " " and @is_keyed { end_stroke() }
}

pub fn leave_keys() {
  if @is_keyed { break_off() }
}

// Steps of half a plot reach every corner, gate, plot and heap.
fn move_cursor(on_screen: Vec2) {
  moved = @cursor + camera.viewpoint.turn(on_screen) / 2
  @cursor = moved.max(vec2(0, -1.5)).min(vec2(land.columns, land.rows))
  (@pointer, @is_keyed) = (none, true)
  @hand.move_to(@cursor, edit @world)
  follow_cursor()
}

fn follow_cursor() { move_view(camera.motion_toward(@cursor)) }
