// Runs a whole grid of blends on all cores, and ranks the ones that pass.
import parallel
import ./batches { width }
import ./blends { Grid }
import ./costs { Prices }
import ./frontiers { Frontier, Offer }
import ./grains { Mass, dose }
import ./orders { Order }
import ./plain
import ./plans { Plan }
import ./podiums { Podium, Ranking }
import ./screens { Purpose, Screen, Sifted }
import ./shortlists { Shortlist }
import ./sketches { Sketcher }
import ./surveys { Survey }
import ./trials { Band, Pass, Trial }

// A grid, and what its plan's method needs to judge its blends.
pub data Sweep { grid: Grid, plan: Plan, tools: Tools }

pub type Tools = plain | sketched(Sketcher) | screened(Sketcher, Screening)

// A screen, and what it takes to make another for narrower bands.
pub data Screening { screen: Screen, order: Order, survey: Frozen<Survey>, most_bands: Size }

// Returns a screening for bands that are much narrower than the study's.
pub fn Screening.narrowed(self, bands: [Band]) -> Screening {
  Screening {
    screen: @survey.at_reference(bands, @most_bands),
    order: @order,
    survey: @survey,
    most_bands: @most_bands,
  }
}

// If it `may_reorder`, a screened sweep's grid and sketcher have the settings in its screen's
// order.
pub fn Sweep.new(trial: Trial, grid: Grid, plan: Plan, may_reorder: Bool = false) -> Sweep {
  match plan.method(trial, grid, may_reorder) {
    :plain => return Sweep { grid, plan, tools: :plain }
    :sketched => {}
    :screened(order, most_bands) => {
      arranged = order.arrange(trial)
      sketcher = Sketcher.new(arranged)
      survey = Survey.of(arranged, sketcher.simulator, order.arranged_grid, plan.scouts)
      if survey.at_edges(trial.bands(), most_bands) is some(screen) {
        screening = Screening { screen, order, survey: Frozen.of(survey), most_bands }
        return Sweep { grid: order.arranged_grid, plan, tools: :screened(sketcher, screening) }
      }
    }
  }

  Sweep { grid, plan, tools: :sketched(Sketcher.new(trial)) }
}

// Only a plain sweep has none.
pub fn Sweep.sketcher(self) -> read Sketcher? {
  match @tools {
    :plain => none
    :sketched(sketcher) | :screened(sketcher, _) => sketcher
  }
}

// Sifts the blends from `first` on, as far as `end` or until it has a list's worth.
pub fn Sweep.sift(self, first: Size, end: Size, purpose: Purpose) -> Sifted {
  claim result.first == first < result.end <= end

  sifted = if @tools is :screened(_, screening) {
    screening.screen.sift(@grid, first, end, purpose, @plan.blends_per_list)
  } else {
    stop = min(first + @plan.blends_per_list, end)
    Sifted { first, end: stop, list: Shortlist.between(@grid, first, stop) }
  }

  if not (sifted.first == first < sifted.end <= end and has_none_twice(sifted)) {
    panic("a sweep has lost its place in the grid")
  }

  sifted
}

// Whether the listed blends are all in their stretch, in order, with room beside them for those
// that were counted.
fn has_none_twice(sifted: Sifted) -> Bool {
  var next = sifted.first
  for run in sifted.list.runs {
    if run.first < next { return false }
    next = run.first + run.size
  }

  next <= sifted.end and sifted.counted + sifted.list.size <= sifted.end - sifted.first
}

// If it's time for an audit, counts the passes in a short stretch twice: as a sweep does, and by
// the full simulation, which is proved. This is what would notice a blend that was wrongly counted
// or ruled out. That's likeliest next to one that the screen listed, so the stretch is put there.
pub fn Sweep.audit(self, sifted: Sifted, purpose: Purpose) {
  sketcher = @sketcher() else return
  spacing = max(@grid.size.ceil_div(@plan.audits), min(@plan.least_per_audit, @grid.size))
  mark = (sifted.first - spacing / 2).ceil_div(spacing) * spacing + spacing / 2
  if mark >= sifted.end { return }

  runs = sifted.list.runs
  middle = runs.min_by(run => (run.first - mark).abs())?.first else mark
  first = max(middle - width / 2, 0)
  end = min(first + width, @grid.size)
  var passed = 0
  @sift_all(first, end, purpose, part => { passed += count_passes(sketcher, part) })
  if passed != sketcher.simulator.verdicts(@grid, first, end - first).count_ones() {
    panic("a sweep and a full simulation disagree about which blends pass")
  }
}

fn Sweep.sift_all(self, first: Size, end: Size, purpose: Purpose, visit: fn(Sifted)) {
  var next = first
  while next < end {
    sifted = @sift(next, end, purpose)
    visit(sifted)
    next = sifted.end
  }
}

// Sifts the whole grid on all cores. Each part adds its results to a copy of `nothing`, and those
// are joined after each round of parts.
fn Sweep.fold<T: Owned + Copy>(
  self,
  purpose: Purpose,
  nothing: T,
  add: pure fn(edit T, Sifted),
  join: pure fn(edit T, take T),
  rounds: Size = 1,
) -> T {
  bounds = cut_up(@grid.size, max(@grid.size.ceil_div(rounds * @plan.parts), @plan.blends_per_list))
  var total = copy nothing
  for first in 0..bounds.size - 1 by @plan.parts {
    parts = parallel.filled_by(min(@plan.parts, bounds.size - 1 - first), i => {
      var so_far = copy nothing
      @sift_all(bounds[first + i], bounds[first + i + 1], purpose, sifted => {
        @audit(sifted, purpose)
        add(edit so_far, sifted)
      })

      so_far
    })

    for part in take parts { join(edit total, part) }
  }

  total
}

// Returns where each part of `0..size` starts, and then where the last one ends.
fn cut_up(size: Size, part_size: Size) -> List<Size> {
  require part_size > 0
  claim result.first() == 0 and result.last() == size
  claim every i in 1..result.size { result[i - 1] < result[i] }

  var bounds: List<Size> = [0], end: Size = 0
  while end < size {
    end = min(end + part_size, size)
    bounds.push(end)
  }

  bounds
}

fn Sweep.count(self, sketcher: Sketcher) -> Size {
  @fold(
    :count,
    0,
    (edit passed, sifted) => { passed += count_passes(sketcher, sifted) },
    (edit passed, take more) => { passed += more },
  )
}

fn count_passes(sketcher: Sketcher, sifted: Sifted) -> Size {
  var passed = sifted.counted
  sketcher.each_batch(sifted.list, :verdicts, batch => { passed += batch.passing.count_ones() })
  passed
}

// Even an empty part takes a little time.
const most_rounds = 1024

fn Sweep.rank(self, top: Size, passes: pure fn(Sifted) -> List<Pass>) -> Ranking {
  // Each part keeps its own best until its round ends, so a long list needs smaller parts.
  is_long = top > @plan.passes_per_round / @plan.parts
  rounds = if is_long { @grid.size.ceil_div(@plan.passes_per_round) } else { 1 }
  podium = @fold(
    :list,
    Podium.new(top),
    (edit so_far, sifted) => so_far.add(passes(sifted)),
    Podium.join,
    rounds: rounds.clamp(1, most_rounds),
  )
  podium.ranking()
}

pub fn rank(trial: Trial, grid: Grid, plan: Plan, top: Size) -> Ranking {
  require grid.settings == trial.settings()
  tested claim result == plain_ranking(trial, grid, top)

  sweep = Sweep.new(trial, grid, plan, may_reorder: true)
  match sweep.tools {
    :plain => sweep.rank(top, sifted => plain.passes(trial, grid, sifted.first, sifted.end))
    :sketched(sketcher) => sweep.rank(top, sifted => {
      sketcher.passes(sifted.list, (batch, lane) => batch.numbers[lane])
    })
    :screened(sketcher, screening) => rank_screened(sweep, sketcher, screening, top)
  }
}

// The sort is stable, so ties stay in the grid's order.
spec fn plain_ranking(trial: Trial, grid: Grid, top: Size) -> Ranking {
  passes = plain.passes(trial, grid, 0, grid.size).sorted_by(pass => (pass.gap, pass.squares))
  Ranking { pass_count: passes.size, best: passes.first_items(top) }
}

fn rank_screened(sweep: Sweep, sketcher: Sketcher, screening: Screening, top: Size) -> Ranking {
  pass_count = sweep.count(sketcher)
  if min(pass_count, top) == 0 { return Ranking { pass_count, best: [] } }

  // Once a subgrid has enough passing blends, none with a wider gap than the last of its best can
  // be wanted. So each larger grid can be screened with narrower bands.
  var widest: Mass = dose, best = List<Pass>()
  for subgrid in sweep.grid.subgrids() {
    if subgrid.size < top and subgrid.step != sweep.grid.step { continue }
    narrow = sketcher.bands_within(widest)
    judge = sketcher.judging(narrow)
    tools: Tools = :screened(judge, screening.narrowed(narrow))
    best = Sweep { grid: subgrid, plan: sweep.plan, tools }.rank(top, sifted => {
      judge.passes(sifted.list, (batch, lane) => screening.order.number(batch, lane))
    }).best

    if best.get(top - 1) is some(last) { widest = last.gap }
  }

  // The count and the ranking come from different screens.
  if best.size != min(pass_count, top) { panic("a sweep's count and its ranking disagree") }
  Ranking { pass_count, best }
}

// `offers` has the passing blends that no other beats, cheapest first.
pub data Tradeoff { pass_count: Size, offers: List<Offer> }

pub fn trade_off(trial: Trial, grid: Grid, prices: Prices, plan: Plan) -> Tradeoff {
  require grid.settings == trial.settings()

  sweep = Sweep.new(trial, grid, plan)
  if sweep.sketcher() is some(sketcher) { return trade_off_quickly(sweep, sketcher, prices) }
  frontier = sweep.frontier(prices, sifted => plain.passes(trial, grid, sifted.first, sifted.end))
  Tradeoff { pass_count: frontier.entries, offers: frontier.cheapest_first() }
}

fn trade_off_quickly(sweep: Sweep, sketcher: Sketcher, prices: Prices) -> Tradeoff {
  pass_count = sweep.count(sketcher)
  if pass_count == 0 { return Tradeoff { pass_count, offers: [] } }

  // Each of these subgrids is inside the next, where its offers already beat most of the blends.
  var offers = List<Offer>(), last_step = 100
  for subgrid in sweep.grid.subgrids() {
    if last_step % subgrid.step != 0 { continue }
    last_step = subgrid.step
    frontier = Sweep { ..sweep, grid: subgrid }.frontier(prices, sifted => {
      contenders(sketcher, sifted.list, prices, offers)
    })

    offers = frontier.cheapest_first()
  }

  if offers.is_empty() { panic("a sweep's count and its ranking disagree") }
  Tradeoff { pass_count, offers }
}

// Returns the listed blends that pass, less any that are further from the reference than a rival
// which is as cheap as all of them. Narrower bands rule those out without a full simulation.
fn contenders(sketcher: Sketcher, list: Shortlist, prices: Prices, rivals: [Offer]) -> List<Pass> {
  cheapest = list.least_cost(prices) else return []
  rival = frontiers.best_for(rivals, cheapest)?.pass
    else return sketcher.passes(list, (batch, lane) => batch.numbers[lane])
  narrow = sketcher.bands_within(rival.gap)
  var passes = sketcher.judging(narrow).passes(list, (batch, lane) => batch.numbers[lane])
  passes.retain(pass => (pass.gap, pass.squares) <= (rival.gap, rival.squares))
  passes
}

fn Sweep.frontier(self, prices: Prices, passes: pure fn(Sifted) -> List<Pass>) -> Frontier {
  @fold(:list, Frontier.new(), (edit so_far, sifted) => {
    so_far.add(passes(sifted)
      .map(pass => Offer { cost: prices.cost(@grid.blend(pass.number)), pass }))
  }, Frontier.join)
}
