// Finds the ponds that the walls enclose, and the gates that lead downhill from one to the next.
import ./brine { Brine }
import ./land { Edge, Place, PlotId }
import ./minerals { Grams, Mineral, Minerals }
import ./plot { is_saturated }
import ./stock { Stock }
import ./walls { Walls }
import ./works { Works }

// `terrace` is the lowest that it reaches, since that's where its water lies.
pub data Pond {
  plots: List<PlotId> = [],
  terrace: Int = 0,
  deepest: Grams = 0,
  brine: Brine = Brine {},
  crust: Minerals = Minerals {},
}

// Its depth where it's deepest, since a pond that reaches over several terraces is partly dry.
pub fn Pond.millimeters(self) -> Int { @deepest / land.millimeter }

pub fn Pond.is_drained(self) -> Bool { @millimeters() == 0 }

// How near a mineral is to its limit, in percent.
pub fn Pond.fullness(self, mineral: Mineral, stock: Stock) -> Int {
  // A mineral settles plot by plot, out of brine that can't hold another gram of it. A film that's
  // drying on a high spot says nothing of the pond.
  claim result <= 100
  claim (result == 100) == any id in @plots {
    stock.plots[id].brine.water >= land.millimeter and is_saturated(stock.plots[id].brine, mineral)
  }

  is_at_limit = @plots.any(id => {
    brine = stock.plots[id].brine
    brine.water >= land.millimeter and brine.dissolved.grams(mineral) >= brine.capacity(mineral)
  })

  if is_at_limit { 100 } else if @is_drained() { 0 } else { min(@brine.saturation(mineral), 99) }
}

// A gate that leads downhill. With no pond above, it lets the sea in, and with no pond below, it
// empties into the ditch.
pub data Sluice { edge: Edge, above: Int?, below: Int?, is_open: Bool }

pub data Survey { ponds: List<Pond>, pond_by_plot: List<Int>, sluices: List<Sluice> }

pub fn Survey.new(works: Works) -> Survey {
  var survey = Survey { ponds: [], pond_by_plot: [], sluices: [] }
  for id, first in first_plots(works.walls, (_, _) => true) {
    if id == first { survey.ponds.push(Pond {}) }
    number = if id == first { survey.ponds.size - 1 } else { survey.pond_by_plot[first] }
    survey.pond_by_plot.push(number)

    edit pond = survey.ponds[number]
    pond.plots.push(id)
    pond.terrace = max(pond.terrace, land.terrace(id))
    pond.deepest = max(pond.deepest, works.stock.plots[id].brine.water)
    pond.brine = pond.brine.plus(works.stock.plots[id].brine)
    pond.crust = pond.crust.plus(works.stock.plots[id].crust)
  }

  survey.sluices = land.edges.filter_map(edge => survey.sluice_at(edge, works))
  survey
}

// For each plot, the lowest-numbered plot of its group. Two neighbors are in one group if nothing
// stands between them, and they're alike.
fn first_plots(walls: Walls, are_alike: fn(PlotId, PlotId) -> Bool) -> List<Int> {
  var links = List.filled_by(land.plot_count, id => Int(id))
  for edge in land.edges {
    if walls.at(edge) == :nothing and edge.sides() is (:plot(a), :plot(b)) and are_alike(a, b) {
      (first, other) = (follow(links, a), follow(links, b))
      links[max(first, other)] = min(first, other)
    }
  }

  links.map(id => follow(links, id))
}

fn follow(links: [Int], from: Int) -> Int {
  var id = from
  while links[id] != id { id = links[id] }
  id
}

fn Survey.sluice_at(self, edge: Edge, works: Works) -> Sluice? {
  barrier = works.walls.at(edge)
  if not barrier.is_gate() { return none }
  (near, far) = edge.sides()
  if @step_of(near) == @step_of(far) { return none }
  (above, below) = if @step_of(near) < @step_of(far) { (near, far) } else { (far, near) }

  // A pond may reach over several terraces, so the ground at the gate has to lead down as well.
  step = @step_of(above)
  if above is :plot(id) and land.terrace(id) < step { return none }
  if below is :plot(id) and not leads_below(step, id, works.walls) { return none }
  Sluice {
    edge,
    above: @pond_at(above),
    below: @pond_at(below),
    is_open: not barrier.holds_water(),
  }
}

// Whether water from a terrace can get to a lower one by way of this plot, without climbing.
fn leads_below(terrace: Int, plot: PlotId, walls: Walls) -> Bool {
  if land.terrace(plot) != terrace { return land.terrace(plot) > terrace }
  level = first_plots(walls, (a, b) => land.terrace(a) == land.terrace(b))
  land.edges.any(edge => {
    (:nothing, (:plot(a), :plot(b))) = (walls.at(edge), edge.sides()) else return false
    (level[a] == level[plot] or level[b] == level[plot])
      and max(land.terrace(a), land.terrace(b)) > terrace
  })
}

pub fn Survey.pond_with(self, plot: PlotId) -> Pond { @ponds[@pond_by_plot[plot]] }

fn Survey.pond_at(self, place: Place) -> Int? {
  if place is :plot(id) { @pond_by_plot[id] } else { none }
}

// How many steps down from the first terrace a place is.
fn Survey.step_of(self, place: Place) -> Int {
  match place {
    :sea => -1
    :plot(id) => @ponds[@pond_by_plot[id]].terrace
    :ditch => land.lowest_terrace + 1
  }
}

// How many more ponds a batch can pass through after this one. A pond with none is a pan, where the
// salt is raked.
pub fn Survey.ponds_below(self, pond: Int) -> Int {
  var reached = Set.of([pond]), count = 0
  loop {
    onward = @sluices.filter(sluice => sluice.above is some(above) and reached.has(above))
    reached = Set.of(onward.filter_map(sluice => sluice.below))
    if reached.is_empty() { return count }
    count += 1
  }
}

// Whether brine is running into the pond, or out of it.
pub fn Survey.is_running(self, pond: Int) -> Bool {
  @sluices.any(sluice => sluice.is_open and (sluice.above == pond or sluice.below == pond))
}
