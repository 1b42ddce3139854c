test "rain is drawn just while it falls, and the light never jumps, even at midnight" {
  set_time_limit(2m)
  var world = World(1), light = white
  while world.works.day() < 6 {
    world.advance(0.25)
    stage = Stage(world, View(vec2(800, 600)), 600)
    expect abs(stage.light.r - light.r) < 0.12
    light = stage.light
    if stage.rain == 0 or stage.rain > 0.55 {
      expect (stage.rain > 0) == (world.works.sky().rain_at(world.works.hour()) > 0)
    }
  }
}
