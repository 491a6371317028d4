// Runs a whole grid of blends on all cores, and ranks the ones that pass.
import parallel
import ./blends { Grid }
import ./grains { Mass, dose }
import ./lanes { Simulator }
import ./plain
import ./screens { Screen }
import ./shortlists { Shortlist }
import ./sketches { Sketcher }
import ./surveys { Survey }
import ./trials { Band, Pass, Trial }

// A core takes a part at a time. Only one round's results are held, however large the grid is.
pub data Plan {
  is_plain: Bool = false,
  blends_per_part: Size = 4096,
  parts_per_round: Size = 256,
  most_screened_per_part: Size = 1 << 18,
  least_screened: Size = 16_384,  // A smaller grid is quicker to simulate than to survey.
  scouts: Size = 2048,
} where blends_per_part > 0, parts_per_round > 0, most_screened_per_part > 0, scouts > 0

// A screen's work grows with the square of the settings, and a simulation's with their number.
const most_screened_settings = 24

fn survey_for(trial: Trial, simulator: Simulator, grid: Grid, plan: Plan) -> Survey? {
  if plan.is_plain or grid.size < plan.least_screened { return none }
  if not (3 <= grid.settings <= most_screened_settings) { return none }
  survey = Survey.of(trial, simulator, grid, plan.scouts)
  if survey.is_useful() { survey } else { none }
}

// Hands over `work`'s result for each part of the grid, in order.
fn in_parts<T: Owned, E>(
  grid: Grid,
  part_size: Size,
  plan: Plan,
  work: pure fn(Size, Size) -> T,
  visit: fn(T) fails E,
) {
  part_count = grid.size.ceil_div(part_size)
  for done in 0..part_count by plan.parts_per_round {
    results = parallel.filled_by(min(plan.parts_per_round, part_count - done), part => {
      first = (done + part) * part_size
      work(first, min(first + part_size, grid.size))
    })

    for found in results { visit(found) }
  }
}

// A grid that's ready to have its passing blends listed, in parts that cores can work on apart.
pub type Listing { pub readonly sketcher: Sketcher, grid: Grid, screen: Screen? }

pub fn Listing.new(trial: Trial, grid: Grid, plan: Plan) -> Listing {
  sketcher = Sketcher.new(trial)
  screen = survey_for(trial, sketcher.simulator, grid, plan)
    .map(survey => { Screen.new(trial.bands(), survey.low, survey.high) })

  Listing { sketcher, grid, screen }
}

// Returns those of the blends `first..end` that may pass.
pub fn Listing.candidates(self, first: Size, end: Size) -> Shortlist {
  screen = @screen else return Shortlist.between(@grid, first, end)
  screen.sift(@grid, first, end, :list).list
}

// `best` starts with the blend that's closest to the reference. Ties go in the grid's order.
pub data Ranking { pass_count: Size, best: List<Pass> }

pub fn rank(trial: Trial, grid: Grid, plan: Plan, top: Size) -> Ranking {
  sketcher = Sketcher.new(trial)
  simulator = sketcher.simulator
  if survey_for(trial, simulator, grid, plan) is some(survey) {
    bands = trial.bands()
    pass_count = count(sketcher, Screen.new(bands, survey.low, survey.high), grid, plan)
    if min(pass_count, top) == 0 { return Ranking { pass_count, best: [] } }
    return Ranking { pass_count, best: closest(simulator, bands, survey, grid, plan, top) }
  }

  var podium = Podium { places: top }
  in_parts(
    grid,
    plan.blends_per_part,
    plan,
    (first, end) => {
      if plan.is_plain {
        plain.passes(trial, grid, first, end)
      } else {
        simulator.passes(Shortlist.between(grid, first, end))
      }
    },
    passes => podium.add(passes),
  )

  Ranking { pass_count: podium.entries, best: podium.into_list() }
}

fn count(sketcher: Sketcher, screen: Screen, grid: Grid, plan: Plan) -> Size {
  var total = 0
  in_parts(
    grid,
    screened_part_size(grid, plan),
    plan,
    (first, end) => {
      sifted = screen.sift(grid, first, end, :count)
      var passed = sifted.counted
      sketcher.each_batch(sifted.list, :verdicts, batch => { passed += batch.passing.count_ones() })
      passed
    },
    passed => { total += passed },
  )

  total
}

// A screen gets through far more blends than it lists, so its parts are larger.
fn screened_part_size(grid: Grid, plan: Plan) -> Size {
  min(
    max(grid.size.ceil_div(plan.parts_per_round), plan.blends_per_part),
    plan.most_screened_per_part,
  )
}

// Returns the `top` passing blends that are closest to the reference.
//
// A coarser grid's blends are all in this one. So if it has enough that pass, none with a wider gap
// than the last of those can be wanted, and the screen can have much narrower bands.
fn closest(
  simulator: Simulator,
  bands: [Band],
  survey: Survey,
  grid: Grid,
  plan: Plan,
  top: Size,
) -> List<Pass> {
  var widest: Mass = dose
  if grid.coarser() is some(coarse) and coarse.size >= top {
    if closest(simulator, bands, survey, coarse, plan, top).get(top - 1) is some(last) {
      widest = last.gap
    }
  }

  narrow = bands.map(band => band.within(widest))
  judge = simulator.judging(narrow)
  screen = Screen.new(narrow, survey.reference, survey.reference)
  var podium = Podium { places: top }
  in_parts(
    grid,
    screened_part_size(grid, plan),
    plan,
    (first, end) => { judge.passes(screen.sift(grid, first, end, :list).list) },
    passes => podium.add(passes),
  )

  podium.into_list()
}

// The best of the passes that it's been given.
type Podium { places: Size, entries: Size = 0, worst_first: Heap<Pass> = Heap() }

fn Podium.add(edit self, passes: [Pass]) {
  @entries += passes.size
  for pass in passes {
    if @worst_first.size < @places {
      @worst_first.push(pass, is_worse)
    } else if @worst_first.peek() is some(worst) and is_worse(worst, pass) {
      @worst_first.replace_first(pass, is_worse)
    }
  }
}

fn Podium.into_list(take self) -> List<Pass> {
  var best = @worst_first.into_list()
  best.sort_with((a, b) => is_worse(b, a))
  best
}

fn is_worse(a: Pass, b: Pass) -> Bool { (a.gap, a.number) > (b.gap, b.number) }
