import random
import ./hand { Deed, Hand }
import ./rules/heap { Grade }
import ./rules/land { east_from, south_from }
import ./rules/minerals { Minerals }
import ./rules/stock { HeapId }
import ./testing/worlds { desktop, run_until, tick_at }
import ./world { World }

// Each heap that the crew rakes in these days, with the first plot that went into it.
fn harvest(edit world: World, days: Int) -> List<(PlotId, Minerals)> {
  var finished = List<(PlotId, Minerals)>(), growing = Map<HeapId, PlotId>()
  while world.works.day() < days {
    world.advance(0.25)
    for toss in world.yard.scenery.tosses { _ = growing.get_or_insert(toss.to, toss.from) }
    for id, plot in copy growing {
      if world.yard.scenery.tosses.any(toss => toss.to == id) or world.yard.is_growing(id) {
        continue
      }

      finished.push((plot, world.works.stock.heaps[id]))
      _ = growing.swap_remove(id)
    }
  }

  finished
}

test "four salters who work at once keep all three lines making good salt, through any weather" {
  set_time_limit(3m)
  var world = World(each(1, 2, 3))
  from_lines = harvest(edit world, 14).filter(((plot, _)) => plot < 160)
  for first in [0, 60, 120] {
    expect from_lines
        .filter(((plot, _)) => first <= plot < first + 60)
        .sum(((_, pile)) => pile.salt)
      > 12_000_000
  }

  expect from_lines.all(((_, pile)) => heap.grade(pile) is :flower | :kitchen)
}

test "left to work for thirty days, the crew earns and ships just this much" {
  set_time_limit(5m)
  var world = World(2)
  run_until(edit world, tick_at(31, 0))
  expect world.yard.coins == 13_841
  expect world.works.stock.shipped
    == Minerals { chalk: 7_787_244, salt: 154_030_120, bitter: 1_280_896 }
}

test "the crew works a line of ponds that the player builds" {
  set_time_limit(3m)
  var world = World(1)
  for y in 8..11 {
    for x in [12, 16] { world.walls().build(south_from(x, y)) }
  }

  for x in [7, 12, 16] { world.walls().fit_gate(south_from(x, 9)) }
  from_new_line = harvest(edit world, 14).filter(((plot, _)) => plot >= 160)
  fine = from_new_line.filter(((_, pile)) => heap.grade(pile) == :flower)
  expect fine.sum(((_, pile)) => pile.salt) > 8_000_000

  // A pan that's raked before rain has little left, so its film of bitter brine counts for more.
  expect from_new_line.all(((_, pile)) => heap.grade(pile) == :flower or pile.weight() < 1_000_000)
}

test "a salter's heap is neither sold nor shared, however many the player starts meanwhile" {
  var world = World(1), hand = Hand(desktop)
  while world.yard.scenery.tosses.is_empty() { world.advance(0.05) }
  first = world.yard.scenery.tosses[0]

  // It's the page that stands the crew down, so here they keep their jobs.
  _ = hand.pick_up(:rake, edit world)
  for k in 0..12 {
    hand.press(vec2(F32(k % 6), F32(k / 6)) + 0.5, edit world)
    _ = hand.withdraw(edit world)
  }

  expect world.yard.scenery.tosses.size == 13
  expect world.works.stock.heaps[first.to] == first.crust
}

// What each raker has lifted in its stroke or job so far. It goes by the crusts that lay on the
// ground, and not by the yard's own records.
type Tally { lifted: Map<Raker, Minerals> = Map() }

fn Tally.add(edit self, raker: Raker, crust: Minerals) {
  if crust.weight() >= 1000 {
    @lifted[raker] = crust.plus(@lifted.get(raker) else Minerals {})
  }
}

// Moves the world on by a tick, and notes the plots that each salter reaches.
fn Tally.follow_crew(edit self, edit world: World) {
  (salters, plots) = (copy world.crew.salters, copy world.works.stock.plots)
  world.advance(0.05)
  for number, before in salters {
    now = world.crew.salters[number]
    if now.job != before.job or now.legs.size > before.legs.size {
      _ = @lifted.swap_remove(:salter(number))
      continue
    }

    for leg in before.legs[..before.legs.size - now.legs.size] {
      if leg.rakes is some(plot) { @add(:salter(number), plots[plot].crust) }
    }
  }
}

test "while the player, the crew and the boat share the yard, each heap is what its raker lifted" {
  set_time_limit(3m)
  (seed, ticks_a_stroke) = each((1, 4), (2, 40), (3, 1000))
  var world = World(seed), hand = Hand(desktop), rng = random.new(seed), tally = Tally {}
  var most_at_once = 0, row_start = 0
  _ = hand.pick_up(:rake, edit world)
  for tick in 0..3000 {
    // The player keeps to the ponds by the sea, which leaves the pans for the crew.
    if tick % ticks_a_stroke == 0 {
      lifted = tally.lifted.swap_remove(:player)
      if rng.below(2) == 0 {
        expect hand.release(edit world) == lifted.map(pile => Deed.raked(pile))
      }

      row_start = rng.below(land.rows) * land.columns
      hand.press(places.of_plot(row_start) - vec2(1, 0), edit world)
    }

    if rng.below(4) == 0 {
      plots = copy world.works.stock.plots
      hand.move_to(places.of_plot(row_start + rng.below(6)), edit world)
      for id, plot in plots {
        if world.works.stock.plots[id] != plot { tally.add(:player, plot.crust) }
      }
    }

    tally.follow_crew(edit world)
    most_at_once = max(most_at_once, tally.lifted.size)
    for raker in [Raker.player, :salter(0), :salter(1), :salter(2), :salter(3)] {
      expect world.yard.place_kept_for(raker).map(id => world.works.stock.heaps[id])
        == tally.lifted.get(raker)
    }
  }

  expect most_at_once >= 3 and world.works.stock.shipped.weight() > 0
}

test "a crew that's stood down drops its jobs, and goes to the hut" {
  var world = World(1)
  world.advance(1.0)
  expect world.crew.salters.count(salter => salter.job is not none) == 2

  world.set_crew_working(false)
  (from_sea, to_sea) = (world.works.stock.from_sea, world.works.stock.to_sea)
  world.advance(20.0)
  expect (world.works.stock.from_sea, world.works.stock.to_sea) == (from_sea, to_sea)
  expect world.crew.salters.all(salter => salter.at.x > 20 and salter.at.y < 0)
}

test "the crew shuts out the sea, if the player has left it running through to the ditch" {
  var world = World(1)
  for edge in land.edges { world.walls().open(edge) }
  world.advance(90.0)
  expect land.edges.count(edge => world.works.walls.at(edge) is :open_gate(_)) <= 4
}

test "the crew doesn't leave the sea pouring into a pond that reaches down the terraces" {
  var world = World(1)
  world.walls().dig(south_from(7, 9))
  world.walls().open(south_from(0, 9))
  world.advance(15.0)
  for _ in 0..300 {
    expect world.works.walls.at(south_from(0, 9)) == :shut_gate
    world.advance(1.0)
  }
}

test "the crew leaves alone a gate that has a step up behind it" {
  set_time_limit(3m)

  // The flats reach lower than the pond to this gate's north, but here they're a terrace higher.
  gate = east_from(11, 8)
  var world = World(1)
  world.walls().fit_gate(gate)
  while world.works.day() < 3 {
    world.advance(0.5)
    expect world.works.walls.at(gate) == :shut_gate
  }
}
