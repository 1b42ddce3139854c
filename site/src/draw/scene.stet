// Draws one frame, from the ground up.
import browser
import gpu
import graphics { Frame, RenderPass }
import shading { black, vec2 }
import ../hand { Hand }
import ../world { World }
import ./buildings
import ./flamingos
import ./gates
import ./ground
import ./heaps { Cone }
import ./hull { Hull }
import ./ink { Painted }
import ./marks
import ./plants
import ./salters
import ./sky
import ./stage { Stage }
import ./tiles { Tiles }
import ./view { View }

pub fn draw(canvas: HTMLCanvasElement, world: World, hand: Hand, view: View) {
  frame = Frame.new(canvas)
  stage = Stage(world, view, frame.height)
  hull = Hull(world.boat, stage)
  tiles = Tiles(world.works, world.yard.scenery.furrows)
  cones =
    heaps.cones(world, view) + heaps.cargo(world, hull, view) + heaps.in_hand(hand, world, view)
  frame.render_to_screen(black, (edit pass) => {
    pass.camera = view.camera
    pass.fill(pixel => ground.color_at(pixel.position_2d(), tiles, stage))
    draw_all(edit pass, plants.in_sight(view), stage)
    draw_all(edit pass, buildings.planks(view), stage)
    draw_all(edit pass, [buildings.mill(view)], stage)
    draw_all(edit pass, [buildings.hut(view)], stage)
    draw_all(edit pass, gates.all(world, view), stage)
    draw_all(edit pass, [hull], stage)
    draw_all(edit pass, cones, stage)
    draw_all(edit pass, salters.all(world.crew, view), stage)
    draw_all(edit pass, flamingos.all(world.flock, view), stage)
    draw_all(edit pass, heaps.grains(world, view), stage)
    draw_sky(edit pass, world, tiles, cones, stage)

    // These come after the sky, so that they're as plain at night as by day.
    draw_all(edit pass, heaps.flags(world, view), stage)
    draw_all(edit pass, marks.of_hand(hand, world, view), stage)
  })
}

// Each salter carries a lamp, and there is one in the hut.
fn draw_sky(edit pass: RenderPass, world: World, tiles: Tiles, cones: [Cone], stage: Stage) {
  var lit = world.crew.salters.map(salter => stage.view.to_scene(salter.at))
  lit.push(buildings.hut(stage.view).at)
  lamps = gpu.Buffer.of(lit.map(foot => foot - vec2(0, 0.3)))
  piles = gpu.Buffer.of(cones)
  pass.fill_with_alpha(:multiply, pixel => {
    at = pixel.position_2d()
    shine = max(ground.shine_at(at, tiles, stage), heaps.shine_at(at, piles.items(), stage))
    sky.light_at(at, shine, lamps.items(), stage).opaque()
  })

  pass.fill_with_alpha(:alpha, pixel => sky.air_at(pixel.position_2d(), stage))
}

fn draw_all<T: Painted + Plain>(edit pass: RenderPass, things: [T], stage: Stage) {
  pass.draw_quads(
    gpu.Buffer.of(things),
    :premultiplied,
    thing => thing.quad(),
    (pixel, thing) => thing.color_at(pixel.position_2d(), stage),
  )
}
