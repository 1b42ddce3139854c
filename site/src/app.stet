// The page: it finds a GPU, and then moves the world on and draws it at each frame.
import browser
import gpu
import graphics
import widgets/toasts
import widgets/tooltips
import ./draw/scene
import ./game
import ./panels/almanac { Almanac }
import ./panels/inspector { Inspector }
import ./panels/labels { Labels }
import ./panels/toolbar { Toolbar }

var screen: HTMLCanvasElement? = none
var has_gpu: Bool? = none

// A browser may take its GPU away, as after a long sleep. The world isn't kept there, so it goes on
// from where it was.
task find_gpu {
  loop {
    @has_gpu = await gpu.start()
    if @has_gpu == true {
      await gpu.lost()
      @has_gpu = none
    }

    await sleep(2s)
  }
}

task play {
  run while @has_gpu == true and @screen is some(canvas)

  var last_frame = await Window.next_frame()
  loop {
    now = await Window.next_frame()

    // A hidden tab gets no frames, so the gap is limited.
    game.advance(min(now - last_frame, 250.0) / 1000.0)
    last_frame = now
    graphics.resize_to_display(canvas, most_pixels: 3_000_000)
    scene.draw(canvas, game.world, game.hand, game.viewpoint)
  }
}

view Page() {
  <main class="light">
    <canvas
      role="img"
      aria-label="A seaside salt works. Its ponds step down from the sea, and turn from blue through green to pink."
      on.mount={@screen = element}
      on.pointerdown={game.press(event)}
      on.pointermove={game.move_pointer(event)}
      on.pointerup={game.release()}
      on.pointercancel={game.cancel()}
      on.pointerleave={if not event.touch { game.cancel() }}
    ></canvas>
    if @has_gpu == false {
      <p class="panel no-gpu">"This page needs WebGPU."</p>
    } else {
      <Labels/>
      <Almanac/>
      <Inspector/>
      <Toolbar/>
    }
    <toasts.ToastList/>
    <tooltips.Tooltips/>
  </main>
}
