// How a salter gets about: along the tops of the walls, and wading only where that saves a long
// walk.
import ./rules/land { Corner, Edge, east_from, south_from }
import ./rules/walls { Walls }

const wading_cost = 4

// The corners on the easiest way, from first to last. Both ends have to be on the land.
pub fn between(from: Corner, to: Corner, walls: Walls) -> List<Corner> {
  // The search spreads out from the goal, so each corner learns which one comes after it.
  var costs = List.filled(land.corner_count, Int.max_value())
  var next = List.filled(land.corner_count, to)
  var waiting = Deque<Corner>()
  costs[to.id()] = 0
  waiting.push_back(to)
  while waiting.pop_front() is some(corner) {
    for edge in corner.edges() {
      if not edge.is_on_land() { continue }
      other = if edge.start == corner { edge.end() } else { edge.start }
      cost = costs[corner.id()] + (if walls.at(edge) == :nothing { wading_cost } else { 1 })
      if cost >= costs[other.id()] { continue }
      (costs[other.id()], next[other.id()]) = (cost, corner)
      waiting.push_back(other)
    }
  }

  var route: List<Corner> = [from], here = from
  while here != to {
    here = next[here.id()]
    route.push(here)
  }

  route
}
