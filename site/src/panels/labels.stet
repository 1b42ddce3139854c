// Words that are pinned to places in the picture.
import shading { Vec2, vec2 }
import ../crew
import ../game
import ../rules/chores { Chore }
import ../rules/plan
import ../yard
import ./wording

pub view Labels() {
  live piles = game.world.works.stock.heaps
  live hints = if game.world.crew.is_working { [] } else { game.world.due }
  live are_flats_bare = not plan.are_flats_built_on(game.world.works.walls)

  for id, pile in @piles key id {
    if pile.weight() > 0 {
      <Pinned
        at={yard.place_of(id)}
        below={0.4}
        class="heap-label"
        class.may-drop={id % 2 == 0 and not game.viewpoint.is_turned}
        style.--spacing="{yard.heap_spacing * game.viewpoint.scale}px"
      >
        {wording.purity(pile)}
      </Pinned>
    }
  }
  for number, chore in @hints key number {
    <Pinned at={crew.place_of(chore)} below={-0.5} class="hint">{advice(chore)}</Pinned>
  }
  if @are_flats_bare and game.hand.tool != :wall {
    <Pinned at={vec2(13.5, 9.5)} below={0} class="invitation">
      "Wall in ponds of your own here"
    </Pinned>
  }
  if game.is_keyed and game.hand.at is some(at) {
    <Pinned at={at} below={0} class="cursor" aria-hidden="true">"+"</Pinned>
  }
}

// `below` is in plots, down the window.
view Pinned(at: Vec2, below: F32, children: view(), ...span) {
  live pixel = game.viewpoint.pixel_of(at) + vec2(0, below * game.viewpoint.scale)

  <span style.left="{@pixel.x}px" style.top="{@pixel.y}px" ...>children()</span>
}

fn advice(chore: Chore) -> Str {
  match chore {
    :open(edge) if edge.sides().0 == :sea => "Fill"
    :open(edge) if edge.is_dike() => "Drain"
    :open(_) => "Move on"
    :shut(_) => "Shut"
    :rake(_) => "Rake the salt"
  }
}
