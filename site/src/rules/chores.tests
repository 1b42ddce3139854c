import ./heap
import ./land { south_from }
import ./minerals { Minerals }
import ./plan

test "at the start, one pan wants draining and one pond wants filling" {
  expect chores(plan.starting_works(1)) == [:open(south_from(20, 1)), :open(south_from(0, 4))]
}

test "doing the chores on time makes the finest salt in a line of ponds, and gray salt in a lone one" {
  set_time_limit(2m)
  var works = plan.starting_works(1)
  var from_lines = List<Minerals>(), from_lone_pond = List<Minerals>()
  while works.day() < 18 {
    for _ in 0..weather.ticks_a_second { works.tick() }
    for chore in chores(works) {
      match chore {
        :open(edge) | :shut(edge) => works.walls.toggle(edge)
        :rake(plots) => {
          for id in plots { works.stock.rake(id, 9) }
          edit heaps = if plots[0] == 160 { from_lone_pond } else { from_lines }
          heaps.push(works.stock.ship(9))
        }
      }
    }
  }

  // The film that's left in a drained pan dries out, so even a fine heap has a trace of bitterness.
  expect from_lines.size >= 25
  expect from_lines.all(it => heap.grade(it) == :flower and it.bitter * 100 < it.salt)
  expect from_lone_pond.size >= 1 and from_lone_pond.all(it => heap.grade(it) == :gray)
}
