// The walls and gates that the player inherits.
import ./land { Edge }
import ./walls { Walls }

// Each plot is two characters wide and two high. `-` and `|` are walls, and `G` is a gate. Three
// lines of ponds step down the terraces. The lone pond in the south-west has nowhere to send its
// brine, so it makes gray salt until the player builds on the flats beside it.
const drawing = """
  +-------------+---------+-------+-------+
  |             |         G       |       |
  |             |         |       |       |
  G             |         |       |       G
  |             |         |       |       |
  |             G         |       G       |
  +-------------+-+-------+-+-----+-+-----+
  |               G         |       |     |
  |               |         |       |     |
  G               |         |       G     G
  |               |         |       |     |
  |               |         G       |     |
  +-----------+---+-----+---+---+---+-----+
  G           |         G       |         G
  |           |         |       |         |
  |           G         |       G         |
  +-------+---+---------+-------+---------+
  |       |                               |
  |       |                               |
  G       |                               G
  |       |                               |
  |       |                               |
  +-------+-------------------------------+
  """

pub fn starting_walls() -> Walls {
  lines = drawing.lines()
  var walls = Walls()
  for edge in land.edges {
    mark = lines[edge.start.y + edge.end().y][edge.start.x + edge.end().x]
    if mark != ' ' { walls.build(edge) }
    if mark == 'G' { walls.fit_gate(edge) }
  }

  walls
}
