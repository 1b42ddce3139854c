// The works that the player inherits: its walls and gates, and the batches that are under way.
import ./land { PlotId, millimeter }
import ./ponds { Survey }
import ./stock { HeapId, Stock }
import ./walls { Walls }
import ./works { Works }

// Each plot is two characters wide and two high. `-` and `|` are walls, and `G` is a gate. Three
// lines of ponds step down the terraces. The lone pond in the south-west has nowhere to send its
// brine, so it makes gray salt until the player builds on the flats beside it.
const drawing = """
  +-------------+---------+-------+-------+
  |             |         G       |       |
  |             |         |       |       |
  G             |         |       |       G
  |             |         |       |       |
  |             G         |       G       |
  +-------------+-+-------+-+-----+-+-----+
  |               G         |       |     |
  |               |         |       |     |
  G               |         |       G     G
  |               |         |       |     |
  |               |         G       |     |
  +-----------+---+-----+---+---+---+-----+
  G           |         G       |         G
  |           |         |       |         |
  |           G         |       G         |
  +-----------+-+-------+-------+---------+
  |             |                         |
  |             |                         |
  G             |                         G
  |             |                         |
  |             |                         |
  +----G--------+-------------------------+
  """

pub fn starting_walls() -> Walls {
  lines = drawing.lines()
  var walls = Walls()
  for edge in land.edges {
    mark = lines[edge.start.y + edge.end().y][edge.start.x + edge.end().x]
    if mark != ' ' { walls.build(edge) }
    if mark == 'G' { walls.fit_gate(edge) }
  }

  walls
}

const edges_on_flats =
  land.edges.filter(edge => edge.end().x > 7 and edge.end().y > 8 and not edge.is_dike())

pub fn are_flats_built_on(walls: Walls) -> Bool {
  edges_on_flats.any(edge => walls.at(edge) != :nothing)
}

// The pond that has plot (x, y) was given `poured` millimeters of seawater, and has `left` of them.
// A batch that has moved on has left its chalk in the first pond of its row.
data Batch { x: Int, y: Int, poured: Int, left: Int }

const batches = [
  Batch { x: 0, y: 0, poured: 100, left: 62 },
  Batch { x: 7, y: 0, poured: 140, left: 41 },
  Batch { x: 12, y: 0, poured: 175, left: 30 },
  Batch { x: 16, y: 0, poured: 175, left: 9 },
  Batch { x: 8, y: 3, poured: 160, left: 76 },
  Batch { x: 13, y: 3, poured: 200, left: 48 },
  Batch { x: 17, y: 3, poured: 266, left: 27 },
  Batch { x: 0, y: 6, poured: 100, left: 80 },
  Batch { x: 6, y: 6, poured: 120, left: 48 },
  Batch { x: 11, y: 6, poured: 150, left: 30 },
  Batch { x: 15, y: 6, poured: 120, left: 11 },
  Batch { x: 0, y: 8, poured: 100, left: 30 },
]

// A working salt works, so that there's something to see and do from the first moment.
pub fn starting_works(seed: Int) -> Works {
  var works = Works(starting_walls(), seed)
  rake_first_heaps(edit works.stock)
  survey = Survey(works)

  // The oldest batches go first, while the ponds that they pass through are still empty.
  for batch in batches.reversed() {
    row_start = batch.y * land.columns
    (first, last) = (survey.pond_with(row_start), survey.pond_with(row_start + batch.x))
    lay(edit works.stock, batch, first.plots, last.plots)
  }

  works
}

// Even these batches come from the sea and dry in the sun, so the books balance from the start.
fn lay(edit stock: Stock, batch: Batch, first_pond: [PlotId], pond: [PlotId]) {
  poured = batch.poured * millimeter * pond.size / first_pond.size
  moved = max(poured / 7, poured * batch.left / batch.poured)
  for source in first_pond {
    stock.pour(:sea, :plot(source), poured)
    dry_to(edit stock, source, moved)
    if first_pond == pond { continue }
    for k, id in pond {
      stock.pour(:plot(source), :plot(id), stock.plots[source].brine.water / (pond.size - k))
    }
  }

  for id in pond { dry_to(edit stock, id, batch.left * millimeter) }
}

// Three heaps show what care is worth. The first is seawater that was simply dried, the second had
// its bitter brine drained off, and the third left its chalk in another pond as well.
fn rake_first_heaps(edit stock: Stock) {
  batch = 1300 * millimeter
  stock.pour(:sea, :plot(0), batch)
  dry_to(edit stock, 0, 0)
  stock.rake(0, 0)

  stock.pour(:sea, :plot(0), batch)
  harvest(edit stock, 0, batch / 25, 1)

  for id in 0..7 {
    stock.pour(:sea, :plot(id), batch / 5)
    dry_to(edit stock, id, batch / 35)
    stock.pour(:plot(id), :plot(16), batch)
  }

  harvest(edit stock, 16, batch / 18, 2)
}

fn harvest(edit stock: Stock, id: PlotId, bittern: Int, heap: HeapId) {
  dry_to(edit stock, id, bittern)
  stock.pour(:plot(id), :ditch, bittern)
  stock.rake(id, heap)
}

fn dry_to(edit stock: Stock, id: PlotId, water: Int) {
  stock.evaporate(id, max(stock.plots[id].brine.water - water, 0))
  stock.settle(id)
}
