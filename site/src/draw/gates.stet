// The gates, which have two painted leaves like a lock's, and the brine that gushes through them.
import shading {
  Quad, Rgb, Rgba, Vec2, abs, direction, noise, saturate, sign, smoothstep, sqrt, srgb, vec2, white,
}
import ../places
import ../rules/land { Edge, Place, millimeter }
import ../world { World }
import ./ink { Ink, Painted }
import ./palette
import ./stage { Stage }
import ./view { View }

const paint = srgb(0xe24a30)
const timber = srgb(0x6e4028)
const post_cap = srgb(0xfff3dc)

// `through` points south or east on the land, and `gush` is from -1 to 1 in that direction. `swing`
// goes from 0 to 1 as the gate opens.
pub data Gate { at: Vec2, through: Vec2, swing: F32, gush: F32, brine: Rgb }

pub fn all(world: World, view: View) -> List<Gate> {
  land.edges.filter(edge => world.works.walls.at(edge).is_gate()).map(edge => {
    current = F32(world.works.currents.at(edge)) / (8 * millimeter)
    (near, far) = edge.sides()
    Gate {
      at: view.to_scene(places.of_edge(edge)),
      through: view.turn(if edge.heading == :east { vec2(0, 1) } else { vec2(1, 0) }),
      swing: world.swings[edge.id()],
      gush: sign(current) * sqrt(saturate(abs(current))),
      brine: palette.brine_color(F32(max(strength_at(near, world), strength_at(far, world)))),
    }
  })
}

fn strength_at(place: Place, world: World) -> Int {
  if place is :plot(id) { world.works.stock.plots[id].brine.strength() } else { 0 }
}

pub Gate is Painted {
  fn quad(self) -> Quad {
    Quad.square(@at, if @gush == 0 { 0.75 } else { 1.3 })
  }

  fn color_at(self, in_scene: Vec2, stage: Stage) -> Rgba {
    var ink = Ink(in_scene - @at, stage)
    through = @through * vec2(1, -1)
    @paint_gush(edit ink, through, stage.time)

    rise = vec2(0, 0.09)
    turned = direction(smoothstep(0, 1, @swing) * 1.75)
    for side in [through.perpendicular().abs(), through.perpendicular().abs() * -1] {
      hinge = side * 0.3
      tip = hinge + (through * turned.y - side * turned.x) * 0.27
      ink.cast_shadow(hinge, 0.13, 0.3)
      ink.line(hinge, tip, 0.105, timber)
      ink.line(hinge + rise, tip + rise, 0.105, timber)
      ink.line(hinge + rise, tip + rise, 0.08, paint)
      ink.line(side * 0.34, side * 0.34 + rise * 1.3, 0.1, timber)
      ink.disc(side * 0.34 + rise * 1.3, 0.075, post_cap)
    }

    ink.color
  }
}

// A fan of streaks, which spreads out below the gate.
fn Gate.paint_gush(self, edit ink: Ink, through: Vec2, time: F32) {
  along = ink.at.dot(through) * sign(@gush)
  across = ink.at.cross(through) / (0.2 + abs(along) * 0.4)
  streaks = noise(vec2(along * 4 - time * 7, across * 4))
  reach = smoothstep(0.4 + abs(@gush) * 0.8, 0.1, along) * smoothstep(-0.4, 0, along)
  opacity = reach * smoothstep(1.1, 0.7, abs(across)) * saturate(abs(@gush) * 5)
  ink.fill(-1, @brine.mix(white, smoothstep(0.4, 0.85, streaks + along * 0.2)), opacity: opacity)
}
