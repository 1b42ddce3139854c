import ./rules/plan

fn Flock.run(edit self, seconds: Int, stock: Stock) {
  for _ in 0..seconds * 20 { @advance(0.05, stock) }
}

test "flamingos wait by the sea while the ponds are dry, and come back for green brine" {
  var flock = Flock(1)
  flock.run(20, Stock())
  expect flock.birds.all(bird => bird.at.x < 0 and not bird.is_flying)

  stock = plan.starting_works(1).stock
  flock.run(30, stock)
  for bird in flock.birds {
    expect places.plot_under(bird.at) is some(plot)
      and has_shrimp(plot, stock)
      and bird.height < 0.01
  }
}

test "a touch only startles the birds that are near it" {
  var flock = Flock(1)
  flock.startle(vec2(7.5, 1.5), plan.starting_works(1).stock)
  expect flock.birds[0].is_flying and flock.birds.count(bird => bird.is_flying) == 1
}
