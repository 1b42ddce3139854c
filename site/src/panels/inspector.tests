import ../rules/land
import ../world { World }

table title_while_settling(mineral: Mineral) -> Str {
  :chalk  => "Chalk is settling"
  :salt   => "Salt is settling"
  :bitter => "Turning bitter"
}

// This goes by the crusts, and not by the limits. The slowest drying takes three ticks to settle a
// whole gram of chalk, so a bar may also be full if the crust grows in the next two.
test "through a week and its storm, a bar is full, and the title says so, just while it settles" {
  set_time_limit(10m)
  var world = World(1), settled = Set<Mineral>()
  world.set_crew_working(each(true, false))
  while world.works.day() < 7 {
    before = copy world.works.stock
    world.advance(0.05)
    (now, survey) = (world.works.stock, Survey(world.works))
    var next = copy world.works
    for _ in 0..2 { next.tick() }
    for pond in survey.ponds {
      full = Mineral.all.filter(mineral => pond.fullness(mineral, now) == 100)
      for mineral in Mineral.all {
        wet = pond.plots.filter(id => now.plots[id].brine.water >= land.millimeter)
        is_settling = wet.any(id => has_grown(id, mineral, now, before))
        is_about_to = wet.any(id => has_grown(id, mineral, next.stock, now))
        expect full.has(mineral) == is_settling or (is_about_to and not is_settling)
        if is_settling { settled.add(mineral) }
      }

      named = Mineral.all.first_where(it => state_of(pond, now) == title_while_settling(it))
      expect named == full.last()
        or (full == [:chalk] and state_of(pond, now) == "Nearly ready to salt")
    }
  }

  expect settled.has(:chalk)
    and settled.has(:salt)
    and (settled.has(:bitter) or world.crew.is_working)
}

fn has_grown(id: Int, mineral: Mineral, now: Stock, before: Stock) -> Bool {
  now.plots[id].crust.grams(mineral) > before.plots[id].crust.grams(mineral)
}
