// Words that are pinned to places in the picture.
import ../game
import ../yard
import ./wording

pub view HeapLabels() {
  live piles = game.world.works.stock.heaps

  for id, pile in @piles key id {
    if pile.weight() == 0 { continue }
    pixel = game.viewpoint.pixel_of(yard.place_of(id))
    <span
      class="heap-label"
      style.left="{pixel.x}px"
      style.top="{pixel.y + game.viewpoint.scale * 0.4}px"
    >
      {wording.purity(pile)}
    </span>
  }
}
