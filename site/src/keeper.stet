// Keeps the works in the browser from one visit to the next, and in one tab at a time.
import page
import storage
import widgets/dialog
import widgets/toasts
import ./game
import ./saved { Flaw }

const works_key = "works"

// This names the tab that has the works. No other tab may save.
pub const holder_key = "holder"

// Even at fast forward, this is only two seconds of the works' own time.
const time_between_saves = 500ms

pub type Whereabouts = unopened | here | in_another_tab

pub var whereabouts = Whereabouts.unopened
var this_tab = page.uuid()

// The holder that this tab last saw. It's an earlier one only if the browser won't store our name.
var known_holder: Text? = none

// How many new works this page has begun, or none if it has a saved one.
pub var new_works: Int? = none
var has_warned = false

// Only the player changes works that are paused, so even half a stroke is saved at once.
live while_paused = if game.pace == :paused { game.world.kept() } else { none }

// An order that's filled is saved at once, so that a reload doesn't fill it and tell of it again.
live orders_filled = game.world.yard.orders.filled.size

// Trying to save finds out if another tab has taken the works. It also undoes a save that the last
// holder made just as this tab took them.
live other_tabs = storage.watch("", on.outside_change: save())

task open { take_works() }

task keep {
  restart on game.pace,
    game.world.crew.is_working,
    game.strokes_ended,
    @orders_filled,
    @while_paused

  loop {
    save()
    await sleep(time_between_saves)
  }
}

// Takes the works as they're saved, from whichever tab has them.
pub fn take_works() {
  (@whereabouts, @known_holder) = (:here, Storage.get(:local, holder_key))
  _ = sign()
  text = Storage.get(:local, works_key) else return start_new()
  (world, pace) = saved.read(text) catch flaw {
    toasts.show(
      "The saved works couldn't be used, because {reason(flaw)}. This is a new one.",
      kind: :warning,
      duration: 0s,
    )
    return start_new()
  }

  @new_works = none
  game.resume(world, pace)
}

table reason(flaw: Flaw) -> Str {
  :unreadable => "it couldn't be read"
  :unbalanced => "its books don't balance"
}

fn start_new() {
  @new_works = (@new_works else 0) + 1
  game.resume(game.new_world(), :steady)
}

pub action ask_to_start_again() {
  skip if running

  is_agreed = await dialog.confirm(
    "Start again?",
    detail: "Your ponds, heaps and coins will be lost, and you'll get the starting works with new weather.",
    accept: "Yes, start again",
    decline: "Keep my works",
    is_destructive: true,
  )
  if is_agreed { start_again() }
}

fn start_again() {
  if not has_works() { return }

  // The old works mustn't come back, even if there's no room to save the new.
  _ = Storage.set(:local, works_key, none)
  start_new()
  save()
}

// Whether this tab still has the works. It stops if another has taken them.
fn has_works() -> Bool {
  if Storage.get(:local, holder_key) is some(holder) and holder != @known_holder {
    @whereabouts = :in_another_tab
    ask_to_start_again.stop()
    game.break_off(:works_lost)
  }

  @whereabouts == :here
}

// Names this tab as the holder, or returns false if the browser won't.
fn sign() -> Bool {
  if Storage.get(:local, holder_key) == @this_tab { return true }
  is_signed = Storage.set(:local, holder_key, @this_tab)
  if is_signed { @known_holder = @this_tab }
  is_signed
}

fn save() {
  if not has_works() { return }
  is_saved = sign() and Storage.set(:local, works_key, saved.write(game.world, game.pace))
  if is_saved or @has_warned { return }
  @has_warned = true
  toasts.show(
    "This browser won't save the works. You can play on, but a reload will lose what you do.",
    kind: :warning,
    duration: 0s,
  )
}
