// The text that the browser keeps. It's all one value, so it can only hold the works as they stood
// at one moment.
import json { Json }
import ./world { KeptWorld, Pace, World }

data Saved { world: KeptWorld, pace: Pace }
Saved is Json { is_saved = true }

pub type Flaw = unreadable | unbalanced

// Between them, these two claims say that a reload makes and loses nothing.
pub fn write(world: World, pace: Pace) -> Text {
  claim any saved: Saved { json.spells(result, saved) and saved.is_of(world, pace) }

  saved = Saved { world: world.kept(), pace }
  json.encode(saved)
}

pub fn read(text: Str) -> (World, Pace) {
  claim every saved: Saved {
    if json.spells(text, saved) { succeeds and saved.is_of(result.0, result.1) }
  }

  saved = json.decode_saved<Saved>(text) catch e {
    // Only the Stock's two claims have a message.
    fail if e.has_own_message() { Flaw.unbalanced } else { Flaw.unreadable }
  }

  (World.restored(saved.world), saved.pace)
}

spec fn Saved.is_of(self, world: World, pace: Pace) -> Bool {
  world.agrees_with(@world) and @pace == pace
}
