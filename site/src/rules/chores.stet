// A salter's craft: what should be done next, for any layout of ponds. The crew acts on it, and a
// player who works alone sees it as hints.
import ./land { Edge, PlotId }
import ./ponds { Pond, Sluice, Survey }
import ./weather
import ./works { Works }

pub type Chore = open(Edge) | shut(Edge) | rake(List<PlotId>)

// Thinner salt than this, in grams on a plot, is left for the next batch.
const least_worth_raking = 25_000

// Salt that's this thick is raked from under its brine, if rain is coming.
const least_worth_saving = 130_000

// A pan is drained once its bitter salts are at this percentage of their limit.
const spent_saturation = 65

// Gates come before raking, since brine won't wait.
pub fn chores(works: Works) -> List<Chore> {
  survey = Survey(works)
  is_rain_near = works.sky().rain > 0 and 0 < weather.rain_starts - works.hour() <= 5
  var found = List<Chore>()
  for sluice in survey.sluices {
    if should_open(sluice, survey) { found.push(:open(sluice.edge)) }
    if should_shut(sluice, survey) { found.push(:shut(sluice.edge)) }
  }

  for number, pond in survey.ponds {
    if not has_salt(pond) or survey.ponds_below(number) > 0 { continue }
    is_at_risk = is_rain_near and pond.crust.salt >= least_worth_saving * pond.plots.size
    if pond.is_drained() or is_at_risk { found.push(:rake(pond.plots)) }
  }

  found
}

fn should_open(sluice: Sluice, survey: Survey) -> Bool {
  if sluice.above is some(above) and survey.is_running(above) { return false }
  match (sluice.above, sluice.below) {
    (some(above), some(below)) =>
      has_room(below, survey) and is_ripe(survey.ponds[above], survey.ponds_below(below))
    (none, some(below)) => has_room(below, survey) and can_hold_sea(survey.ponds[below])
    (some(above), none) => survey.ponds_below(above) == 0 and is_spent(survey.ponds[above])
    (none, none) => false
  }
}

// The sea never runs out. So its gate won't drop by itself while the water can run on, through
// another gate or down to a lower terrace.
fn should_shut(sluice: Sluice, survey: Survey) -> Bool {
  (true, none, some(below)) = (sluice.is_open, sluice.above, sluice.below) else return false
  pond = survey.ponds[below]
  (not can_hold_sea(pond) and pond.deepest > land.sea_depth / 2)
    or survey.sluices.any(other => other.is_open and other.above == below)
}

// On any lower terrace, the sea would rise above the walls and flood the neighbors.
fn can_hold_sea(pond: Pond) -> Bool { pond.terrace == 0 }

// A batch should reach its pan just before its salt begins to settle.
fn is_ripe(pond: Pond, ponds_after_next: Int) -> Bool {
  wanted = match ponds_after_next {
    0 => 88
    1 => 40
    else => 22
  }

  not pond.is_drained() and pond.brine.saturation(:salt) >= wanted
}

fn is_spent(pond: Pond) -> Bool {
  not pond.is_drained() and pond.brine.saturation(:bitter) >= spent_saturation
}

// A pond can take a batch once the last one has left, even if a little rain lies in it. A pan has
// to be raked first.
fn has_room(number: Int, survey: Survey) -> Bool {
  pond = survey.ponds[number]
  is_rainwater = pond.brine.strength() < 15 and pond.millimeters() < 30
  is_unraked = has_salt(pond) and survey.ponds_below(number) == 0
  (pond.is_drained() or is_rainwater) and not is_unraked and not survey.is_running(number)
}

fn has_salt(pond: Pond) -> Bool { pond.crust.salt >= least_worth_raking * pond.plots.size }
