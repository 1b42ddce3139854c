// Draws one frame, from the ground up.
import browser
import gpu
import graphics { Frame, RenderPass }
import shading { black }
import ../hand { Hand }
import ../world { World }
import ./gates
import ./ground
import ./heaps
import ./ink { Painted }
import ./marks
import ./salters
import ./stage { Stage }
import ./tiles { Tiles }
import ./view { View }

pub fn draw(canvas: HTMLCanvasElement, world: World, hand: Hand, view: View) {
  frame = Frame.new(canvas)

  // An F32 can't time ripples for ever, so the shaders' clock starts again each hour.
  stage = Stage {
    view,
    pixel: view.camera.size.y / F32(frame.height),
    time: F32(world.seconds % 3600.0),
  }

  tiles = Tiles(world.works, world.yard.furrows)
  frame.render_to_screen(black, (edit pass) => {
    pass.camera = view.camera
    pass.fill(pixel => ground.color_at(pixel.position_2d(), tiles, stage))
    draw_all(edit pass, gates.all(world, view), stage)
    draw_all(edit pass, heaps.cones(world, view), stage)
    draw_all(edit pass, salters.all(world.crew, view), stage)
    draw_all(edit pass, heaps.grains(world, view), stage)
    draw_all(edit pass, marks.of_hand(hand, world, view), stage)
  })
}

fn draw_all<T: Painted + Plain>(edit pass: RenderPass, things: [T], stage: Stage) {
  pass.draw_quads(
    gpu.Buffer.of(things),
    :premultiplied,
    thing => thing.quad(),
    (pixel, thing) => thing.color_at(pixel.position_2d(), stage),
  )
}
