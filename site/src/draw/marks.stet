// Marks that show the player what the tool in hand would do.
import shading { Quad, Rgba, Vec2, abs, srgb, vec2, white }
import ../hand { Hand }
import ../places
import ../rules/land { Edge }
import ../world { World }
import ./ink { Ink, Painted }
import ./shapes { to_line }
import ./stage { Stage }
import ./view { View }

const chosen = white.with_alpha(0.85)
const doomed = srgb(0xff3020).with_alpha(0.8)
const peg = white.with_alpha(0.55)

// A stroke with round ends, or just its outline.
pub data Mark { from: Vec2, to: Vec2, radius: F32, color: Rgba, is_hollow: Bool = false }

pub fn of_hand(hand: Hand, world: World, view: View) -> List<Mark> {
  var marks = List<Mark>()
  if hand.tool is :wall | :dig {
    for corner in land.corners { marks.push(dot(places.of_corner(corner), 0.04, peg, view)) }
  }

  at = hand.at else return marks
  for edge in hand.targets(world) {
    marks.push(match hand.tool {
      :tend => ring(places.of_edge(edge), 0.62, chosen, view)
      :dig => along(edge, doomed, view)
      else => along(edge, chosen, view)
    })
  }

  if hand.foresee_tip(world) is some(:makes(_)) and hand.heap_under(world) is some(id) {
    marks.push(ring(places.of_heap(id), 1.05, chosen, view))
  }

  if hand.tool == :rake { marks.push(ring(at, 0.4, chosen, view)) }
  if hand.tool == :wall {
    marks.push(dot(places.of_corner(places.nearest_corner(at)), 0.15, chosen, view))
  }

  marks
}

fn dot(at: Vec2, radius: F32, color: Rgba, view: View) -> Mark {
  center = view.to_scene(at) - vec2(0, 0.06)
  Mark { from: center, to: center, radius, color }
}

fn ring(at: Vec2, radius: F32, color: Rgba, view: View) -> Mark {
  Mark { ..dot(at, radius, color, view), is_hollow: true }
}

fn along(edge: Edge, color: Rgba, view: View) -> Mark {
  end = dot(places.of_corner(edge.end()), 0.1, color, view)
  Mark { ..dot(places.of_corner(edge.start), 0.1, color, view), to: end.to }
}

pub Mark is Painted {
  fn quad(self) -> Quad {
    Quad.square((@from + @to) / 2, (@to - @from).length() / 2 + @radius + 0.1)
  }

  fn color_at(self, in_scene: Vec2, stage: Stage) -> Rgba {
    var ink = Ink(in_scene, stage)
    distance = to_line(in_scene, @from, @to) - @radius
    ink.fill(
      if @is_hollow { abs(distance) - 0.04 } else { distance },
      @color.rgb(),
      opacity: @color.a,
    )
    ink.color
  }
}
