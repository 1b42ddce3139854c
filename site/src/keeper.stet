// Keeps the works in the browser from one visit to the next.
import widgets/dialog
import widgets/toasts
import ./game
import ./saved { Flaw }

const works_key = "works"

// Even at fast forward, this is only two seconds of the works' own time.
const time_between_saves = 500ms

type Whereabouts = unopened | here

var whereabouts = Whereabouts.unopened

// How many new works this page has begun, or none if it has a saved one.
pub var new_works: Int? = none
var has_warned = false

// Only the player changes works that are paused, and each change is saved at once.
live while_paused = if game.pace == :paused { game.world.kept() } else { none }

task open { take_works() }

task keep {
  run while @whereabouts == :here
  restart on game.pace, @while_paused

  loop {
    save()
    await sleep(time_between_saves)
  }
}

fn take_works() {
  @whereabouts = :here
  text = Storage.get(:local, works_key) else return start_new()
  (world, pace) = saved.read(text) catch flaw {
    toasts.show(
      "The saved works couldn't be used, because {reason(flaw)}. This is a new one.",
      kind: :warning,
      duration: 0s,
    )
    return start_new()
  }

  @new_works = none
  game.resume(world, pace)
}

table reason(flaw: Flaw) -> Str {
  :unreadable => "it couldn't be read"
  :unbalanced => "its books don't balance"
}

fn start_new() {
  @new_works = (@new_works else 0) + 1
  game.resume(game.new_world(), :steady)
}

pub action ask_to_start_again() {
  skip if running

  is_agreed = await dialog.confirm(
    "Start again?",
    detail: "Your ponds, heaps and coins will be lost, and you'll get the starting works with new weather.",
    accept: "Yes, start again",
    decline: "Keep my works",
    is_destructive: true,
  )
  if is_agreed { start_again() }
}

fn start_again() {
  // The old works mustn't come back, even if there's no room to save the new.
  _ = Storage.set(:local, works_key, none)
  start_new()
  save()
}

fn save() {
  if Storage.set(:local, works_key, saved.write(game.world, game.pace)) or @has_warned { return }
  @has_warned = true
  toasts.show(
    "This browser won't save the works. You can play on, but a reload will lose what you do.",
    kind: :warning,
    duration: 0s,
  )
}
