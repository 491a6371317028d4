// Runs a whole grid of blends on all cores, and ranks the ones that pass.
import parallel
import ./batches { width }
import ./blends { Grid }
import ./costs { Prices }
import ./frontiers { Frontier, Offer }
import ./grains { Mass, dose }
import ./orders { Order }
import ./plain
import ./podiums { Podium, Ranking }
import ./screens { Purpose, Screen, Sifted }
import ./shortlists { Shortlist }
import ./sketches { Sketcher }
import ./surveys { Survey }
import ./trials { Pass, Trial }

pub data Plan {
  is_plain: Bool = false,
  parts: Size = 64,                  // A core takes a part of the grid at a time,
  blends_per_list: Size = 1024,      // and holds about this many of its blends at once.
  least_screened: Size = 16_384,     // A smaller grid is quicker to simulate than to survey.
  thin_bands: Size = 16,             // A screen keeps this many bands, if it can't afford them all.
  passes_per_round: Size = 1 << 21,  // A ranking holds about this many, besides its list.
  scouts: Size = 2048,
  audits: Size = 32,               // A sweep checks itself in about this many places,
  least_per_audit: Size = 65_536,  // or in fewer if they'd be closer than this.
} where parts > 0, blends_per_list > 0, thin_bands > 0, passes_per_round > 0, scouts > 0, audits > 0

// A screen's work grows with the square of the settings, and a simulation's with their number.
const most_screened_settings = 24

fn is_worth_screening(grid: Grid, plan: Plan) -> Bool {
  grid.size >= max(plan.least_screened, 1) and 3 <= grid.settings <= most_screened_settings
}

// A thin screen saves less than a whole one, so it takes a grid this many times as large to pay
// for its survey.
const thin_screen_handicap = 24

// Returns how many bands a screen of this grid should have, or none if it's quicker to have none.
fn bands_to_screen(trial: Trial, grid: Grid, plan: Plan) -> Size? {
  if not is_worth_screening(grid, plan) { return none }
  samples = trial.intervals.size
  if samples <= plan.thin_bands or screens.pays_for_every_band(grid, samples) { return samples }
  if grid.size >= thin_screen_handicap * plan.least_screened { plan.thin_bands } else { none }
}

// A grid and its screen, if it's worth having one.
pub type Sweep { grid: Grid, plan: Plan, screen: Screen? }

pub fn Sweep.unscreened(grid: Grid, plan: Plan) -> Sweep { Sweep { grid, plan, screen: none } }

pub fn Sweep.new(trial: Trial, sketcher: Sketcher, grid: Grid, plan: Plan) -> Sweep {
  most_bands = bands_to_screen(trial, grid, plan) else return Sweep.unscreened(grid, plan)
  survey = Survey.of(trial, sketcher.simulator, grid, plan.scouts)
  Sweep { grid, plan, screen: survey.at_edges(trial.bands(), most_bands) }
}

// Sifts the blends from `first` on, as far as `end` or until it has a list's worth.
pub fn Sweep.sift(self, first: Size, end: Size, purpose: Purpose) -> Sifted {
  claim result.first == first < result.end <= end

  sifted = if @screen is some(screen) {
    screen.sift(@grid, first, end, purpose, @plan.blends_per_list)
  } else {
    stop = min(first + @plan.blends_per_list, end)
    Sifted { first, end: stop, list: Shortlist.between(@grid, first, stop) }
  }

  if not (sifted.first == first < sifted.end <= end and has_none_twice(sifted)) {
    panic("a sweep has lost its place in the grid")
  }

  sifted
}

// Whether the listed blends are all in their stretch, in order, with room beside them for those
// that were counted.
fn has_none_twice(sifted: Sifted) -> Bool {
  var next = sifted.first
  for run in sifted.list.runs {
    if run.first < next { return false }
    next = run.first + run.size
  }

  next <= sifted.end and sifted.counted + sifted.list.size <= sifted.end - sifted.first
}

// If it's time for an audit, counts the passes in a short stretch twice: as a sweep does, and by
// the full simulation, which is proved. This is what would notice a blend that was wrongly counted
// or ruled out. That's likeliest next to one that the screen listed, so the stretch is put there.
pub fn Sweep.audit(self, sketcher: Sketcher, sifted: Sifted, purpose: Purpose) {
  spacing = max(@grid.size.ceil_div(@plan.audits), min(@plan.least_per_audit, @grid.size))
  mark = (sifted.first - spacing / 2).ceil_div(spacing) * spacing + spacing / 2
  if mark >= sifted.end { return }

  runs = sifted.list.runs
  middle = runs.min_by(run => (run.first - mark).abs())?.first else mark
  first = max(middle - width / 2, 0)
  end = min(first + width, @grid.size)
  var passed = 0
  @sift_all(first, end, purpose, part => { passed += count_passes(sketcher, part) })
  if passed != sketcher.simulator.verdicts(@grid, first, end - first).count_ones() {
    panic("a sweep and a full simulation disagree about which blends pass")
  }
}

fn Sweep.sift_all(self, first: Size, end: Size, purpose: Purpose, visit: fn(Sifted)) {
  var next = first
  while next < end {
    sifted = @sift(next, end, purpose)
    visit(sifted)
    next = sifted.end
  }
}

// Sifts the whole grid on all cores. Each part adds its results to a copy of `nothing`, and those
// are joined after each round of parts. Only a plain sweep has no `auditor`.
fn Sweep.fold<T: Owned + Copy>(
  self,
  auditor: read Sketcher?,
  purpose: Purpose,
  nothing: T,
  add: pure fn(edit T, Sifted),
  join: pure fn(edit T, take T),
  rounds: Size = 1,
) -> T {
  bounds = cut_up(@grid.size, max(@grid.size.ceil_div(rounds * @plan.parts), @plan.blends_per_list))
  var total = copy nothing
  for first in 0..bounds.size - 1 by @plan.parts {
    parts = parallel.filled_by(min(@plan.parts, bounds.size - 1 - first), i => {
      var so_far = copy nothing
      @sift_all(bounds[first + i], bounds[first + i + 1], purpose, sifted => {
        if auditor is some(sketcher) { @audit(sketcher, sifted, purpose) }
        add(edit so_far, sifted)
      })

      so_far
    })

    for part in take parts { join(edit total, part) }
  }

  total
}

// Returns where each part of `0..size` starts, and then where the last one ends.
fn cut_up(size: Size, part_size: Size) -> List<Size> {
  require part_size > 0
  claim result.first() == 0 and result.last() == size
  claim every i in 1..result.size { result[i - 1] < result[i] }

  var bounds: List<Size> = [0], end: Size = 0
  while end < size {
    end = min(end + part_size, size)
    bounds.push(end)
  }

  bounds
}

fn Sweep.count(self, sketcher: Sketcher) -> Size {
  @fold(
    sketcher,
    :count,
    0,
    (edit passed, sifted) => { passed += count_passes(sketcher, sifted) },
    (edit passed, take more) => { passed += more },
  )
}

fn count_passes(sketcher: Sketcher, sifted: Sifted) -> Size {
  var passed = sifted.counted
  sketcher.each_batch(sifted.list, :verdicts, batch => { passed += batch.passing.count_ones() })
  passed
}

// Even an empty part takes a little time.
const most_rounds = 1024

fn Sweep.rank(
  self,
  auditor: read Sketcher?,
  top: Size,
  passes: pure fn(Sifted) -> List<Pass>,
) -> Ranking {
  // Each part keeps its own best until its round ends, so a long list needs smaller parts.
  is_long = top > @plan.passes_per_round / @plan.parts
  rounds = if is_long { @grid.size.ceil_div(@plan.passes_per_round) } else { 1 }
  podium = @fold(
    auditor,
    :list,
    Podium.new(top),
    (edit so_far, sifted) => so_far.add(passes(sifted)),
    Podium.join,
    rounds: rounds.clamp(1, most_rounds),
  )
  podium.ranking()
}

pub fn rank(trial: Trial, grid: Grid, plan: Plan, top: Size) -> Ranking {
  require grid.settings == trial.settings()
  tested claim result == plain_ranking(trial, grid, top)

  sweep = Sweep.unscreened(grid, plan)
  if plan.is_plain {
    return sweep.rank(none, top, sifted => plain.passes(trial, grid, sifted.first, sifted.end))
  }

  if is_worth_screening(grid, plan) and rank_screened(trial, grid, plan, top) is some(ranking) {
    return ranking
  }

  sketcher = Sketcher.new(trial)
  sweep.rank(sketcher, top, sifted => {
    sketcher.passes(sifted.list, (batch, lane) => batch.numbers[lane])
  })
}

// The sort is stable, so ties stay in the grid's order.
spec fn plain_ranking(trial: Trial, grid: Grid, top: Size) -> Ranking {
  passes = plain.passes(trial, grid, 0, grid.size).sorted_by(pass => (pass.gap, pass.squares))
  Ranking { pass_count: passes.size, best: passes.first_items(top) }
}

// Returns none if a screen could decide nothing, or wouldn't pay for itself.
fn rank_screened(trial: Trial, own_grid: Grid, plan: Plan, top: Size) -> Ranking? {
  order = Order.of(trial, own_grid)
  (arranged, grid) = (order.arrange(trial), order.arranged_grid())
  most_bands = try bands_to_screen(arranged, grid, plan)
  sketcher = Sketcher.new(arranged)
  survey = Survey.of(arranged, sketcher.simulator, grid, plan.scouts)
  screen = try survey.at_edges(trial.bands(), most_bands)
  pass_count = Sweep { grid, plan, screen }.count(sketcher)
  if min(pass_count, top) == 0 { return Ranking { pass_count, best: [] } }

  // Once a subgrid has enough passing blends, none with a wider gap than the last of its best can
  // be wanted. So each larger grid can be screened with narrower bands.
  var widest: Mass = dose, best = List<Pass>()
  for subgrid in grid.subgrids() {
    if subgrid.size < top and subgrid.step != grid.step { continue }
    narrow = trial.bands().map(band => band.within(widest))
    judge = sketcher.judging(narrow)
    sweep = Sweep { grid: subgrid, plan, screen: survey.at_reference(narrow, most_bands) }
    best = sweep.rank(
      judge,
      top,
      sifted => judge.passes(sifted.list, (batch, lane) => order.number(batch, lane)),
    ).best
    if best.get(top - 1) is some(last) { widest = last.gap }
  }

  // The count and the ranking come from different screens.
  if best.size != min(pass_count, top) { panic("a sweep's count and its ranking disagree") }
  Ranking { pass_count, best }
}

// `offers` has the passing blends that no other beats, cheapest first.
pub data Tradeoff { pass_count: Size, offers: List<Offer> }

pub fn trade_off(trial: Trial, grid: Grid, prices: Prices, plan: Plan) -> Tradeoff {
  require grid.settings == trial.settings()

  if not plan.is_plain { return trade_off_quickly(trial, grid, prices, plan) }
  frontier = Sweep.unscreened(grid, plan)
    .frontier(none, prices, sifted => { plain.passes(trial, grid, sifted.first, sifted.end) })

  Tradeoff { pass_count: frontier.entries, offers: frontier.cheapest_first() }
}

fn trade_off_quickly(trial: Trial, grid: Grid, prices: Prices, plan: Plan) -> Tradeoff {
  sketcher = Sketcher.new(trial)
  sweep = Sweep.new(trial, sketcher, grid, plan)
  pass_count = sweep.count(sketcher)
  if pass_count == 0 { return Tradeoff { pass_count, offers: [] } }

  // Each of these subgrids is inside the next, where its offers already beat most of the blends.
  var offers = List<Offer>(), last_step = 100
  for subgrid in grid.subgrids() {
    if last_step % subgrid.step != 0 { continue }
    last_step = subgrid.step
    frontier = Sweep { ..sweep, grid: subgrid }.frontier(sketcher, prices, sifted => {
      contenders(sketcher, sifted.list, prices, offers)
    })

    offers = frontier.cheapest_first()
  }

  if offers.is_empty() { panic("a sweep's count and its ranking disagree") }
  Tradeoff { pass_count, offers }
}

// Returns the listed blends that pass, less any that are further from the reference than a rival
// which is as cheap as all of them. Narrower bands rule those out without a full simulation.
fn contenders(sketcher: Sketcher, list: Shortlist, prices: Prices, rivals: [Offer]) -> List<Pass> {
  cheapest = list.least_cost(prices) else return []
  rival = frontiers.best_for(rivals, cheapest)?.pass
    else return sketcher.passes(list, (batch, lane) => batch.numbers[lane])
  narrow = sketcher.simulator.intervals.map(interval => interval.band.within(rival.gap))
  var passes = sketcher.judging(narrow).passes(list, (batch, lane) => batch.numbers[lane])
  passes.retain(pass => (pass.gap, pass.squares) <= (rival.gap, rival.squares))
  passes
}

fn Sweep.frontier(
  self,
  auditor: read Sketcher?,
  prices: Prices,
  passes: pure fn(Sifted) -> List<Pass>,
) -> Frontier {
  @fold(auditor, :list, Frontier.new(), (edit so_far, sifted) => {
    so_far.add(passes(sifted)
      .map(pass => Offer { cost: prices.cost(@grid.blend(pass.number)), pass }))
  }, Frontier.join)
}
