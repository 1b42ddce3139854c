// Keeps the works in the browser from one visit to the next.
import widgets/toasts
import ./game
import ./saved { Flaw }

const works_key = "works"

// Even at fast forward, this is only two seconds of the works' own time.
const time_between_saves = 500ms

type Whereabouts = unopened | here

var whereabouts = Whereabouts.unopened
pub var is_new = false
var has_warned = false

// Only the player changes works that are paused, and each change is saved at once.
live while_paused = if game.pace == :paused { game.world.kept() } else { none }

task open { take_works() }

task keep {
  run while @whereabouts == :here
  restart on game.pace, @while_paused

  loop {
    save()
    await sleep(time_between_saves)
  }
}

fn take_works() {
  @whereabouts = :here
  text = Storage.get(:local, works_key) else return start_new()
  (world, pace) = saved.read(text) catch flaw {
    toasts.show(
      "The saved works couldn't be used, because {reason(flaw)}. This is a new one.",
      kind: :warning,
      duration: 0s,
    )
    return start_new()
  }

  @is_new = false
  game.resume(world, pace)
}

table reason(flaw: Flaw) -> Str {
  :unreadable => "it couldn't be read"
  :unbalanced => "its books don't balance"
}

fn start_new() {
  @is_new = true
  game.resume(game.new_world(), :steady)
}

fn save() {
  if Storage.set(:local, works_key, saved.write(game.world, game.pace)) or @has_warned { return }
  @has_warned = true
  toasts.show(
    "This browser won't save the works. You can play on, but a reload will lose what you do.",
    kind: :warning,
    duration: 0s,
  )
}
