// Helpers that set up a World and play in it, with no page.
import shading { Vec2, vec2 }
import ../draw/view { View }
import ../hand { Deed, Hand, Tool }
import ../rules/minerals { Mineral, Minerals }
import ../rules/orders { Terms }
import ../rules/stock { HeapId }
import ../rules/weather { ticks_a_day, ticks_an_hour }
import ../world { World, change_yard }
import ../yard { pile_on }

// ## Time

// Days are counted from 1 here, as the page does.
pub fn tick_at(day: Int, hour: Int) -> Int { (day - 1) * ticks_a_day + hour * ticks_an_hour }

pub fn run_until(edit world: World, tick: Int) {
  while world.works.ticks < tick { world.advance(0.05) }
}

// ## Heaps and orders

// A heap of this weight that has just these hundredths of a percent of one mineral.
pub fn heap_with(mineral: Mineral, hundredths: Int, grams: Int) -> Minerals {
  (wanted, filler) =
    (grams * hundredths / 10_000, if mineral == :salt { Mineral.chalk } else { :salt })
  Minerals.by(it => if it == mineral { wanted } else if it == filler { grams - wanted } else { 0 })
}

// A new works whose three heaps have been sold, and whose crew is off.
pub fn with_bare_yard() -> World {
  var world = World(1)
  world.set_crew_working(false)
  for id in 0..3 { load_at_once(edit world, id) }
  world
}

fn load_at_once(edit world: World, id: HeapId) {
  today = world.works.day()
  change_yard(edit world, (edit heaps, edit stock) => heaps.load(id, today, edit stock))
}

// Puts a finished heap of just these grams in the yard.
pub fn put_heap(edit world: World, pile: Minerals) -> HeapId {
  id = change_yard(
    edit world,
    (edit heaps, edit stock) => pile_on(edit heaps, :player, pile, edit stock),
  )
  _ = world.finish_stroke()
  id
}

pub fn put_promised(edit world: World, pile: Minerals) -> HeapId {
  id = put_heap(edit world, pile)
  if world.toggle_promise(id) is not none { panic("That heap was refused.") }
  id
}

// Delivers a heap at once, without waiting for the boat.
pub fn deliver(edit world: World, pile: Minerals) {
  id = put_promised(edit world, pile)
  load_at_once(edit world, id)
}

// Fills every order but the third for salt, and delivers this much toward that.
pub fn leave_last_order(edit world: World, delivered: Int) {
  for terms in Terms.all {
    if terms == :third_salt { continue }
    deliver(edit world, heap_with(terms.mineral, 10_000, terms.grams()))
  }

  deliver(edit world, Minerals { salt: delivered })
}

// ## The hand

pub const desktop = View(vec2(1280, 720))

// One whole stroke, from its press to its release.
pub fn drag(edit world: World, tool: Tool, path: [Vec2]) -> Deed? {
  var hand = Hand(desktop)
  _ = hand.pick_up(tool, edit world)
  hand.press(path[0], edit world)
  for at in path { hand.move_to(at, edit world) }
  hand.release(edit world)
}

// Each of the things that a stroke can do to the starting works.
pub table Change | tool: Tool | from: Vec2       | to: Vec2 {
  tip            | :tend      | vec2(3.6, -1.75) | vec2(5.3, -1.75)
  promise        | :tend      | vec2(6.9, -1.75) | vec2(6.9, -1.75)
  work_gate      | :tend      | vec2(20, 1.5)    | vec2(20, 1.5)
  build          | :wall      | vec2(14, 8)      | vec2(14, 11)
  fit_gate       | :gate      | vec2(13.5, 8)    | vec2(13.5, 8)
  dig            | :dig       | vec2(19, 3)      | vec2(16, 3)
  rake           | :rake      | vec2(19.5, 1.5)  | vec2(16.5, 1.5)
}
