// Runs a whole grid of blends on all cores, and ranks the ones that pass.
import parallel
import ./blends { Grid }
import ./grains { Mass, dose }
import ./orders { Order }
import ./plain
import ./podiums { Podium, Ranking }
import ./screens { Purpose, Screen, Sifted }
import ./shortlists { Shortlist }
import ./sketches { Sketcher }
import ./surveys { Survey }
import ./trials { Pass, Trial }

pub data Plan {
  is_plain: Bool = false,
  parts: Size = 64,               // A core takes a part of the grid at a time,
  blends_per_list: Size = 1024,   // and holds about this many of its blends at once.
  least_screened: Size = 16_384,  // A smaller grid is quicker to simulate than to survey.
  scouts: Size = 2048,
} where parts > 0, blends_per_list > 0, scouts > 0

// A screen's work grows with the square of the settings, and a simulation's with their number.
const most_screened_settings = 24

fn is_worth_screening(grid: Grid, plan: Plan) -> Bool {
  not plan.is_plain
    and grid.size >= plan.least_screened
    and 3 <= grid.settings <= most_screened_settings
}

// A grid and its screen, if it's worth having one.
pub type Sweep { grid: Grid, plan: Plan, screen: Screen? }

pub fn Sweep.new(trial: Trial, sketcher: Sketcher, grid: Grid, plan: Plan) -> Sweep {
  if not is_worth_screening(grid, plan) { return Sweep { grid, plan, screen: none } }
  survey = Survey.of(trial, sketcher.simulator, grid, plan.scouts)
  Sweep { grid, plan, screen: survey.at_edges(trial.bands()) }
}

// Sifts the blends from `first` on, as far as `end` or until it has a list's worth.
pub fn Sweep.sift(self, first: Size, end: Size, purpose: Purpose) -> Sifted {
  if @screen is some(screen) {
    return screen.sift(@grid, first, end, purpose, @plan.blends_per_list)
  }

  stop = min(first + @plan.blends_per_list, end)
  Sifted { first, end: stop, list: Shortlist.between(@grid, first, stop) }
}

// Sifts the whole grid on all cores. Each part adds its results to a `total` of its own.
fn Sweep.fold<T: Owned + Copy>(
  self,
  purpose: Purpose,
  total: T,
  add: pure fn(edit T, Sifted),
  join: pure fn(edit T, take T),
) -> T {
  part_size = max(@grid.size.ceil_div(@plan.parts), @plan.blends_per_list)
  part_count = @grid.size.ceil_div(part_size)
  parallel.fold(part_count, part_count, total, (edit so_far, part) => {
    var first = part * part_size
    end = min(first + part_size, @grid.size)
    while first < end {
      sifted = @sift(first, end, purpose)
      add(edit so_far, sifted)
      first = sifted.end
    }
  }, join)
}

fn Sweep.count(self, sketcher: Sketcher) -> Size {
  @fold(
    :count,
    0,
    (edit passed, sifted) => {
      passed += sifted.counted
      sketcher.each_batch(sifted.list, :verdicts, batch => { passed += batch.passing.count_ones() })
    },
    (edit passed, take more) => { passed += more },
  )
}

fn Sweep.rank(self, top: Size, passes: pure fn(Sifted) -> List<Pass>) -> Ranking {
  @fold(:list, Podium.new(top), (edit podium, sifted) => podium.add(passes(sifted)), Podium.join)
    .ranking()
}

pub fn rank(trial: Trial, grid: Grid, plan: Plan, top: Size) -> Ranking {
  require grid.settings == trial.settings()
  tested claim result == plain_ranking(trial, grid, top)

  if is_worth_screening(grid, plan) and rank_screened(trial, grid, plan, top) is some(ranking) {
    return ranking
  }

  sketcher = Sketcher.new(trial)
  Sweep { grid, plan, screen: none }.rank(top, sifted => {
    if plan.is_plain { return plain.passes(trial, grid, sifted.first, sifted.end) }
    sketcher.passes(sifted.list, (batch, lane) => batch.numbers[lane])
  })
}

// The sort is stable, so ties stay in the grid's order.
spec fn plain_ranking(trial: Trial, grid: Grid, top: Size) -> Ranking {
  passes = plain.passes(trial, grid, 0, grid.size).sorted_by(pass => pass.gap)
  Ranking { pass_count: passes.size, best: passes.first_items(top) }
}

// Returns none if a screen could decide nothing.
fn rank_screened(trial: Trial, grid: Grid, plan: Plan, top: Size) -> Ranking? {
  order = Order.of(trial, grid)
  arranged = order.arrange(trial)
  sketcher = Sketcher.new(arranged)
  survey = Survey.of(arranged, sketcher.simulator, grid, plan.scouts)
  pass_count = Sweep { grid, plan, screen: try survey.at_edges(trial.bands()) }.count(sketcher)
  if min(pass_count, top) == 0 { return Ranking { pass_count, best: [] } }

  // Once a subgrid has enough passing blends, none with a wider gap than the last of its best can
  // be wanted. So each larger grid can be screened with narrower bands.
  var widest: Mass = dose, best = List<Pass>()
  for subgrid in grid.subgrids() {
    if subgrid.size < top and subgrid != grid { continue }
    narrow = trial.bands().map(band => band.within(widest))
    judge = sketcher.judging(narrow)
    sweep = Sweep { grid: subgrid, plan, screen: survey.at_reference(narrow) }
    best = sweep.rank(
      top,
      sifted => judge.passes(sifted.list, (batch, lane) => order.number(batch, lane)),
    ).best
    if best.get(top - 1) is some(last) { widest = last.gap }
  }

  Ranking { pass_count, best }
}
