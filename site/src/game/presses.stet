part of game

// A press of the mouse, a finger or Space, from its start to its end. It makes one stroke of the
// hand, and ends in one of four ways:
// - `let_go` finishes the stroke, and only then is a gate worked, a wall built or a heap tipped.
// - `break_off` drops it, for one of the causes in `Interruption`.
// - `pick_up` drops it for the sake of a tool, and leaves the hand where it is.
// - `take_new_hand` throws it away, with the works that it was on.

// Who has the hand. A `pointer` is the mouse, or a finger that's down. A finger that has just
// landed may be half of a pinch, so its stroke waits for it to slide or lift, and then starts at
// `landed`.
type Holder = nobody | pointer(pixel: Vec2) | waiting_finger(pixel: Vec2, landed: Vec2) | keys

var holder = Holder.nobody

// Every pointer that's down on the picture, which tells a tap from a drag or a pinch.
var pointers = Pointers()

// Where the arrow keys last left the hand.
var cursor = vec2(10, 4.5)

pub var strokes_ended = 0
pub live shows_cursor = @holder is :keys

fn Holder.pixel(self) -> Vec2? {
  match self {
    :pointer(pixel) | :waiting_finger(pixel, _) => pixel
    :nobody | :keys => none
  }
}

// ## How a press ends

fn let_go() {
  heed(@hand.release(edit @world))

  // Building is no deed, but it changes what's due.
  @world.review()
  @strokes_ended += 1
}

// Whom an interruption takes the hand from. From a `presser`, that's only during a press, so the
// card stays for a pointer that's just pointing.
type Loser = anyone | presser | keys

// If it `forgets_pointers`, one that's still down doesn't even move the view. A heap that was being
// raked `is_told` of, unless it's now another tab's.
pub table Interruption | takes_from: Loser | forgets_pointers: Bool | is_told: Bool {
  press_on_page        | :presser          | false                  | true
  second_finger        | :presser          | false                  | true
  escape               | :presser          | true                   | true
  dialog               | :presser          | true                   | true
  press_on_picture     | :anyone           | false                  | true
  pinch_or_pan         | :anyone           | false                  | true
  pointer_lost         | :anyone           | false                  | true
  pointer_moved        | :keys             | false                  | true
  focus_lost           | :keys             | false                  | true
  works_lost           | :anyone           | false                  | false
}

pub fn break_off(cause: Interruption) {
  if cause.forgets_pointers { @pointers = Pointers() }
  is_taken = match cause.takes_from {
    :anyone => true
    :presser => @holder is :waiting_finger(_, _) or @hand.is_in_stroke()
    :keys => @holder is :keys
  }

  if not is_taken { return }
  @holder = :nobody
  deed = @hand.withdraw(edit @world)
  if cause.is_told { heed(deed) }
}

pub fn pick_up(tool: Tool) {
  _ = stop_waiting()
  heed(@hand.pick_up(tool, edit @world))
}

fn take_new_hand() { (@hand, @holder) = (Hand(camera.viewpoint), :nobody) }

// ## The mouse and fingers

// A second finger anywhere makes a pinch of a stroke. The picture doesn't hear one that's on a
// message or a bar, so the whole page listens. A touch also counts the fingers that were down
// already, even one that the browser has taken for scrolling.
task watch_for_pinches {
  document.on_pointerdown(_ => break_off(:press_on_page), capture: true)
  document.on_touchstart(
    event => if event.touches.size > 1 { break_off(:second_finger) },
    capture: true,
  )
}

pub fn press_pointer(event: PointerEvent) {
  if event.button != 0 { return }
  @pointers.press(event)
  break_off(:press_on_picture)
  is_pinch = @pointers.count() > 1
  if is_pinch { return }
  aim(event)

  // A finger takes hold of a heap without waiting, as that changes nothing yet.
  if event.touch and @hand.grip_at(place_of(event), @world) is none {
    @holder = :waiting_finger(pixel_of(event), place_of(event))
  } else {
    @hand.press(place_of(event), edit @world)
  }
}

// With Tend, a drag that doesn't start on a heap pans the view, if it's zoomed in.
pub fn move_pointer(event: PointerEvent) {
  break_off(:pointer_moved)
  can_pan = @hand.tool == :tend and not @hand.is_holding_heap() and camera.is_zoomed_in()
  if @pointers.move(event) is some(motion) {
    if motion.pointer_count > 1 or can_pan {
      break_off(:pinch_or_pan)
      return move_view(motion)
    }

    start_waiting_stroke()
  } else if @hand.is_holding_heap() {
    // This may still be a click. Heaps touch, so a tremble could otherwise tip one onto the next.
    return
  }

  aim(event)
}

pub fn release_pointer(event: PointerEvent) {
  @pointers.lift(event)
  start_waiting_stroke()
  let_go()
  if event.touch and @holder is :pointer(_) { @holder = :nobody }
}

// The browser has cancelled a pointer, or the mouse has left the picture.
pub fn lose_pointer(event: PointerEvent) {
  @pointers.cancel(event)
  break_off(:pointer_lost)
}

fn pixel_of(event: PointerEvent) -> Vec2 { vec2(F32(event.x), F32(event.y)) }

fn place_of(event: PointerEvent) -> Vec2 { camera.viewpoint.land_under(pixel_of(event)) }

fn aim(event: PointerEvent) {
  @holder = match @holder {
    :waiting_finger(_, landed) => :waiting_finger(pixel_of(event), landed)
    else => :pointer(pixel_of(event))
  }

  @hand.move_to(place_of(event), edit @world)
}

// Returns where a finger landed, if one was waiting.
fn stop_waiting() -> Vec2? {
  :waiting_finger(pixel, landed) = copy @holder else return none
  @holder = :pointer(pixel)
  landed
}

fn start_waiting_stroke() {
  if stop_waiting() is some(landed) { @hand.press(landed, edit @world) }
}

// ## The keyboard

// The arrows move the hand, and Space is its button. A pointer that's down keeps the hand.
pub fn press_key(event: KeyEvent) {
  if @pointers.count() > 0 or event.ctrl or event.alt or event.meta { return }
  match event.key {
    "ArrowLeft" => move_cursor(vec2(-1, 0))
    "ArrowRight" => move_cursor(vec2(1, 0))
    "ArrowUp" => move_cursor(vec2(0, -1))
    "ArrowDown" => move_cursor(vec2(0, 1))
    // A cursor that's hidden is only shown, so that no tool is used where the player can't see it.
    " " if not @shows_cursor => move_cursor(Vec2.zero())
    " " => if not event.repeat { @hand.press(@cursor, edit @world) }
    else => {
      move_view(gestures.key(event, F64(camera.window.x), F64(camera.window.y)) else return)
      if @shows_cursor { move_view(camera.motion_toward(@cursor)) }
    }
  }

  event.prevent_default()
}

pub fn release_key(event: KeyEvent) {
  if event.key == " " and @shows_cursor { let_go() }
}

// Steps of half a plot reach every corner, gate, plot and heap.
fn move_cursor(on_screen: Vec2) {
  moved = @cursor + camera.viewpoint.turn(on_screen) / 2
  @cursor = moved.max(vec2(0, -1.5)).min(vec2(land.columns, land.rows))
  @holder = :keys
  @hand.move_to(@cursor, edit @world)
  move_view(camera.motion_toward(@cursor))
}

// ## When the picture moves

pub fn turn_wheel(event: PointerEvent) { move_view(gestures.wheel(event, always_zooms: true)) }

fn move_view(motion: Motion) {
  camera.follow(motion)
  keep_aim()
}

// The picture can move under a pointer that's still, and the hand stays with the pointer.
fn keep_aim() {
  if @hand.view == camera.viewpoint { return }
  @hand.look_through(camera.viewpoint, @holder.pixel(), edit @world)
  if edit @holder is :waiting_finger(pixel, landed) { landed = camera.viewpoint.land_under(pixel) }
}
