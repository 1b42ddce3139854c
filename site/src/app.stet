// The page: it finds a GPU, and then moves the world on and draws it at each frame.
import browser
import gpu
import graphics
import widgets/dialog
import widgets/shortcuts
import widgets/toasts
import widgets/tooltips
import ./boat { Boat }
import ./camera
import ./crew { Crew, Salter }
import ./draw/scene
import ./game
import ./hand { Hand }
import ./keeper
import ./news
import ./panels/almanac { Almanac }
import ./panels/card_size
import ./panels/confetti { Confetti }
import ./panels/help { Action, Help }
import ./panels/inspector { Inspector }
import ./panels/labels { Labels }
import ./panels/ledger { Ledger }
import ./panels/order_list { OrderList }
import ./panels/stopped { Stopped }
import ./panels/toolbar { Toolbar }
import ./rules/orders { Orders }
import ./rules/plan
import ./rules/stock { Stock }
import ./rules/works { Works }
import ./yard { Yard }

// Once the works are laid out, only a tick moves, dries or settles brine, and only the yard rakes,
// tips or ships. So no handler can go round their claims.
claim never uses Stock.pour except [Works.tick, plan.starting_works]
claim never uses Stock.rain_on except [Works.tick]
claim never uses Stock.evaporate except [Works.tick, plan.starting_works]
claim never uses Stock.settle except [Works.tick, plan.starting_works]
claim never uses Stock.rake except [Yard.rake, plan.starting_works]
claim never uses Stock.tip except [Yard.tip]
claim never uses Stock.ship except [Yard.sell]

// A heap is only tipped as the player lets go of it, so the crew never tips.
claim never uses Yard.tip except [Hand.release]

// Only the player promises a heap, and it only counts toward an order as the boat loads it.
claim never uses Yard.toggle_promise except [Hand.release]
claim never uses Yard.load except [Boat.advance]
claim never uses Orders.deliver except [Yard.load]

// Only the player's hand and the crew add to a heap, or say that it's finished.
claim never uses Yard.rake except [Hand.move_to, Salter.walk]

claim never uses Yard.finish_heap except [
  Hand.drop_stroke,
  Hand.release,
  Salter.finish,
  Crew.set_working,
]

// The works are only thrown away once the player has agreed.
claim before keeper.start_again() { dialog.confirm returned true }

// A tab that has lost the works can't overwrite them.
claim before Storage.set(_, key, _) { key == keeper.holder_key or keeper.has_works() returned true }

type Sheet = help | ledger | orders

var sheet: Sheet? = none
var keys = shortcuts.Listener()
var screen: HTMLCanvasElement? = none
var has_gpu: Bool? = none

// The works are held still while the player reads how to play, or has a question to answer.
live is_held = @sheet == :help or keeper.ask_to_start_again.running or keeper.whereabouts != :here

live has_dialog =
  @sheet is not none or keeper.ask_to_start_again.running or keeper.whereabouts == :in_another_tab

// A browser may take its GPU away, as after a long sleep. The world isn't kept there, so it goes on
// from where it was.
task find_gpu {
  loop {
    @has_gpu = await gpu.start()
    if @has_gpu == true {
      await gpu.lost()
      @has_gpu = none
    }

    await sleep(2s)
  }
}

task welcome {
  run while @has_gpu == true and keeper.new_works is not none
  restart on keeper.new_works

  if game.world.crew.is_working {
    toasts.show("The crew is at work. Watch them, or click a red gate to take over.", duration: 9s)
  }
}

task play {
  run while @has_gpu == true and @screen is some(canvas)

  var last_frame = await Window.next_frame()
  loop {
    now = await Window.next_frame()

    // A hidden tab gets no frames, so the gap is limited.
    game.advance(min(now - last_frame, 250.0) / 1000.0, is_held: @is_held)
    last_frame = now
    graphics.resize_to_display(canvas, most_pixels: 3_000_000)
    scene.draw(canvas, game.world, game.hand, camera.viewpoint)
  }
}

task break_off_for_dialog {
  run while @has_dialog

  game.break_off(:dialog)
}

fn act(chosen: Action) {
  match chosen {
    :pick_up(tool) => game.pick_up(tool)
    :pause => game.set_pace(if game.pace == :paused { :steady } else { :paused })
    :hurry => game.set_pace(if game.pace == :quick { :steady } else { :quick })
    :switch_crew => game.set_crew_working(not game.world.crew.is_working)
    :show_orders => @sheet = :orders
    :show_ledger => @sheet = :ledger
    :show_help => @sheet = :help
  }
}

view Page() {
  <main
    class="light"
    style.--top-bar="{camera.bars.top}px"
    style.--bottom-bar="{camera.bars.bottom}px"
    style.--card-width="{card_size.width}rem"
    style.--card-margin="{card_size.margin}rem"
    style.--card-tallest-at-side="{card_size.tallest_at_side}rem"
    style.--card-tallest-across="{card_size.tallest_across}rem"
    style.--near-left="{card_size.near_left}px"
    on.keydown={
      if event.key == "Escape" { game.break_off(:escape) }
      if @keys.press(event, help.commands) is some(chosen) and not event.repeat { act(chosen) }
    }
  >
    <canvas
      role="application"
      tabindex="0"
      aria-label="A seaside salt works. Its ponds step down from the sea, and turn from blue through green to pink. The arrow keys move a cursor, and Space uses the tool."
      on.mount={@screen = element}
      on.pointerdown={game.press_pointer(event)}
      on.pointermove={game.move_pointer(event)}
      on.pointerup={game.release_pointer(event)}
      on.wheel.prevent={game.turn_wheel(event)}
      on.pointercancel={game.lose_pointer(event)}
      on.pointerleave={if not event.touch { game.lose_pointer(event) }}
      on.keydown={game.press_key(event)}
      on.keyup={game.release_key(event)}
      on.blur={game.break_off(:focus_lost)}
    ></canvas>
    if @has_gpu == false {
      <p class="panel no-gpu">"This page needs WebGPU."</p>
    } else {
      <Labels/>
      <Almanac on.orders={@sheet = :orders}/>
      if not @has_dialog { <Inspector/> }
      <Toolbar on.ledger={@sheet = :ledger} on.help={@sheet = :help}/>
    }
    if news.celebrate.running { <Confetti/> }
    if @sheet == :help { <Help on.close={@sheet = none}/> }
    if @sheet == :ledger { <Ledger on.close={@sheet = none}/> }
    if @sheet == :orders { <OrderList on.close={@sheet = none}/> }
    if keeper.whereabouts == :in_another_tab { <Stopped/> }
    <dialog.ConfirmDialog/>
    <toasts.ToastList/>
    <tooltips.Tooltips/>
  </main>
}
