// The hired salters, who work the gates and rake the pans for as long as the player lets them.
import json { Json }
import shading { Vec2, sign, vec2 }
import ./places
import ./rakers { Raker, crew_size }
import ./routes
import ./rules/chores { Chore, chores }
import ./rules/land { PlotId }
import ./rules/walls { Walls }
import ./rules/works { Works }
import ./yard { Yard }

// In plots a second.
const walking_speed: F32 = 2.2
const raking_speed: F32 = 1.5

// A place to go to, and the plot to rake on getting there.
data Leg { to: Vec2, rakes: PlotId? = none }

// `facing` is a direction on the land, and `walked` is in plots.
pub type Salter {
  pub readonly at: Vec2,
  pub readonly facing: Vec2 = vec2(1, 1),
  pub readonly walked: F32 = 0,
  job: Chore? = none,
  legs: List<Leg> = [],
}
  // Nobody rakes but on a job.
  claim @job is not none or every leg in @legs { leg.rakes is none }

pub type Crew { pub readonly salters: List<Salter>, pub readonly is_working: Bool = true }
  claim @salters.size == crew_size

const first_places = [vec2(5, 3), vec2(11, 6), vec2(15, 0), vec2(17, 8)]

pub fn Crew.new() -> Crew { Crew { salters: first_places.map(at => Salter { at }) } }

// A salter's job of raking, and the plots of it that are still to do.
pub data Raking is Json { pan: List<PlotId>, left: List<PlotId> } where left.size > 0

// What a reload keeps. A review finds the jobs at the gates again, but a pan that's half raked may
// no longer look worth raking.
pub data KeptCrew is Json { is_working: Bool, rakings: List<Raking> }
  where rakings.size <= first_places.size

pub fn Crew.kept(self) -> KeptCrew {
  KeptCrew { is_working: @is_working, rakings: @salters.filter_map(salter => salter.raking()) }
}

fn Salter.raking(self) -> Raking? {
  :rake(pan) = try @job else return none
  left = @legs.filter_map(leg => leg.rakes)
  if left.is_empty() { none } else { Raking { pan, left } }
}

pub fn Crew.restored(kept: KeptCrew, walls: Walls) -> Crew {
  var crew = Crew { ..Crew(), is_working: kept.is_working }
  for number, edit salter in crew.salters {
    if not kept.is_working {
      salter.at = place_by_hut(number)
    } else if kept.rakings.get(number) is some(raking) {
      salter.take_on(:rake(raking.left), walls)

      // The job is still the whole pan, so that nobody else is given it.
      salter.job = :rake(raking.pan)
    }
  }

  crew
}

// Whether only salters who are on a job have a heap under way, so that each job starts a new one.
pub spec fn Crew.has_finished_heaps(self, yard: Yard) -> Bool {
  every number, salter in @salters {
    salter.job is not none or yard.place_kept_for(:salter(number)) is none
  }
}

spec fn Crew.is_on_a_job(self, raker: Raker) -> Bool {
  raker is :salter(number) and 0 <= number < @salters.size and @salters[number].job is not none
}

// A crew that isn't working drops what it's doing, and waits by the hut.
pub fn Crew.set_working(edit self, is_working: Bool, works: Works, edit yard: Yard) {
  proved require @has_finished_heaps(yard)
  claim @has_finished_heaps(yard)
  claim yard.place_kept_for(:player) == old yard.place_kept_for(:player)
  claim identical(yard.orders, old yard.orders) and yard.promised == old yard.promised

  if replace(edit @is_working, is_working) == is_working or is_working { return }
  for number, edit salter in @salters {
    _ = yard.finish_heap(:salter(number), works.stock)
    (salter.job, salter.legs) = (none, [])
    salter.head_for(vec2(20, -1), works.walls)
    salter.legs.push(Leg { to: place_by_hut(number) })
  }
}

fn place_by_hut(number: Int) -> Vec2 { vec2(20.3 + F32(number) * 0.5, -1.15 + F32(number) * 0.12) }

// Gives each chore that nobody has to the nearest salter who is free.
pub fn Crew.share_out(edit self, due: [Chore], walls: Walls) {
  claim @salters.size == old @salters.size
  claim every number, salter in old @salters {
    salter.job is none or @salters[number].job == salter.job
  }

  if not @is_working { return }
  for chore in due {
    if @salters.any(salter => salter.job == chore) { continue }
    free =
      List.filled_by(@salters.size, number => number).filter(number => @salters[number].job is none)
    nearest = free.min_by(number => (@salters[number].at - place_of(chore)).length()) else return
    @salters[nearest].take_on(chore, walls)
  }
}

pub fn place_of(chore: Chore) -> Vec2 {
  match chore {
    :open(edge) | :shut(edge) => places.of_edge(edge)
    :rake(plots) => places.middle_of(plots)
  }
}

fn Salter.take_on(edit self, chore: Chore, walls: Walls) {
  @job = chore
  match chore {
    :open(edge) | :shut(edge) => @head_for(places.of_corner(edge.start), walls)
    :rake(plots) => {
      in_order = plots.sorted_by(raking_order)
      @head_for(places.of_plot(in_order[0]), walls)
      for plot in in_order { @legs.push(Leg { to: places.of_plot(plot), rakes: plot }) }

      // The last row has a wall along its south side, to step up on.
      @legs.push(Leg { to: places.of_plot(in_order[in_order.size - 1]) + vec2(0, 0.5) })
    }
  }
}

// A pan is raked to and fro, a row at a time.
fn raking_order(plot: PlotId) -> (Int, Int) {
  row = plot / land.columns
  (row, if row % 2 == 0 { plot } else { -plot })
}

fn Salter.head_for(edit self, goal: Vec2, walls: Walls) {
  route = routes.between(places.nearest_corner(@at), places.nearest_corner(goal), walls)
  @legs = route.map(corner => Leg { to: places.of_corner(corner) })
  @legs.push(Leg { to: goal })
}

pub fn Salter.is_walking(self) -> Bool { not @legs.is_empty() }

pub fn Salter.is_raking(self) -> Bool { @legs.first() is some(leg) and leg.rakes is not none }

pub fn Crew.advance(edit self, seconds: F32, edit works: Works, edit yard: Yard) {
  spec before = old yard.with_stock(works.stock)
  proved require @has_finished_heaps(yard)
  claim @has_finished_heaps(yard)
  claim works.walls.stand_as_in(old works.walls)

  // The crew never promises, and never touches a promised heap or an order.
  claim yard.with_stock(works.stock).has_left_promises(before)

  // Only a salter who's on a job has a heap that changes, so none can be shared under another name.
  claim every raker: Raker {
    (old self).is_on_a_job(raker) or yard.with_stock(works.stock).has_spared(raker, before)
  }

  // A salter keeps to one heap for as long as the job lasts.
  claim every number, salter in @salters {
    if salter.job is not none and before.yard.place_kept_for(:salter(number)) is some(id) {
      yard.place_kept_for(:salter(number)) == id
    }
  }

  for number, edit salter in @salters {
    salter.walk(:salter(number), seconds, edit works, edit yard)
    if not salter.is_walking() { salter.finish(:salter(number), edit works, edit yard) }
  }
}

fn Salter.walk(edit self, raker: Raker, seconds: F32, edit works: Works, edit yard: Yard) {
  spec before = old yard.with_stock(works.stock)
  claim yard.with_stock(works.stock).is_raking_by(raker, before)
  claim @job == old @job
  claim if @job is none {
    yard.place_kept_for(raker) == before.yard.place_kept_for(raker)
  }

  var stride = seconds * (if @is_raking() { raking_speed } else { walking_speed })
  @walked = (@walked + stride) % 1000
  while @legs.first() is some(leg) {
    invariant yard.with_stock(works.stock).is_raking_by(raker, before)

    way = leg.to - @at
    if way.length() > stride {
      @at += way * (stride / way.length())
      @facing = (way + @facing * 0.01).map(sign)
      return
    }

    (@at, stride) = (leg.to, stride - way.length())
    if @legs.remove(0).rakes is some(plot) { yard.rake(raker, plot, edit works.stock) }
  }
}

// The rain or another salter may have come first, so a gate is only worked if that's still right.
fn Salter.finish(edit self, raker: Raker, edit works: Works, edit yard: Yard) {
  proved require not @is_walking()
  claim @job is none and yard.place_kept_for(raker) is none
  claim every other: Raker {
    other == raker or yard.place_kept_for(other) == (old yard).place_kept_for(other)
  }

  claim identical(works.stock, old works.stock)
  claim identical(yard.orders, old yard.orders) and yard.promised == old yard.promised
  claim works.walls.stand_as_in(old works.walls)

  _ = yard.finish_heap(raker, works.stock)
  job = @job.take() else return
  if job is :open(edge) | :shut(edge) and chores(works).has(job) { works.walls.toggle(edge) }
}
