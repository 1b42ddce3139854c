// Words that are pinned to places in the picture.
import shading { Vec2, vec2 }
import ../camera
import ../crew
import ../draw/view { View }
import ../game
import ../rules/chores { Chore }
import ../rules/plan
import ../rules/stock { HeapId }
import ../sight
import ./areas
import ./spots { Hint }

pub view Labels() {
  live piles = game.world.works.stock.heaps
  live are_flats_bare = not plan.are_flats_built_on(game.world.works.walls)

  for id, pile in @piles key id {
    if pile.weight() > 0 { <HeapLabel id={id}/> }
  }
  if not game.world.crew.is_working { <Hints/> }
  if @are_flats_bare and game.hand.tool != :wall {
    <Pinned at={vec2(13.5, 9.5)} class="invitation">"Wall in ponds of your own here"</Pinned>
  }
  if game.shows_cursor and game.hand.at is some(at) {
    <Pinned at={at} class="cursor" aria-hidden="true">"+"</Pinned>
  }
}

view HeapLabel(id: HeapId) {
  live label = sight.label_of(id, game.world, camera.viewpoint)

  <span
    class="heap-label"
    style.left="{@label.top_left.x}px"
    style.top="{@label.top_left.y}px"
    style.width="{@label.size.x}px"
    style.font-size="{@label.size.y}px"
  >
    {@label.words}
  </span>
}

view Hints() {
  live due = game.world.due
  live taken = [areas.messages.area, areas.almanac.area, areas.toolbar.area].filter_map(it => it)
    + spots.round_window(camera.window.x.to_int_clamped(), camera.window.y.to_int_clamped())
  live placed =
    spots.for_hints(@due.map(chore => hint_for(chore, camera.viewpoint)), areas.card.area, @taken)

  for number, spot in @placed key number {
    <span
      class="hint hint-{spot.side.name}"
      style.left="{(spot.area.left + spot.area.right) / 2}px"
      style.top="{(spot.area.top + spot.area.bottom) / 2}px"
    >
      {advice(@due[number])}
    </span>
  }
}

// The size allows 8 pixels for each letter, and room all round for the padding and the arrow.
fn hint_for(chore: Chore, view: View) -> Hint {
  pixel = view.pixel_of(crew.place_of(chore))
  Hint {
    x: pixel.x.to_int_clamped(),
    y: pixel.y.to_int_clamped(),
    gap: (view.scale / 2).to_int_clamped() - 6,
    width: advice(chore).size * 8 + 26,
    height: 32,
  }
}

view Pinned(at: Vec2, children: view(), ...span) {
  live pixel = camera.viewpoint.pixel_of(at)

  <span style.left="{@pixel.x}px" style.top="{@pixel.y}px" ...>children()</span>
}

fn advice(chore: Chore) -> Str {
  match chore {
    :open(edge) if edge.sides().0 == :sea => "Fill"
    :open(edge) if edge.is_dike() => "Drain"
    :open(_) => "Move on"
    :shut(_) => "Shut"
    :rake(_) => "Rake the salt"
  }
}
