// Counts the blends that pass, and finds those that are closest to the reference.
import ./blends { Grid }
import ./grains { Mass, dose }
import ./plain
import ./plans { Plan }
import ./podiums { Podium, Ranking }
import ./screens { Sifted }
import ./sketches { Sketcher }
import ./sweeps { Screening, Sweep, Tools }
import ./trials { Pass, Trial }

pub fn rank(trial: Trial, grid: Grid, plan: Plan, top: Size) -> Ranking {
  require grid.settings == trial.settings()
  tested claim result == plain_ranking(trial, grid, top)

  sweep = Sweep.new(trial, grid, plan, may_reorder: true)
  match sweep.tools {
    :plain => best_of(sweep, top, sifted => plain.passes(trial, grid, sifted.first, sifted.end))
    :sketched(sketcher) => best_of(sweep, top, sifted => {
      sketcher.passes(sifted.list, (batch, lane) => batch.numbers[lane])
    })
    :screened(sketcher, screening) => rank_screened(sweep, sketcher, screening, top)
  }
}

// The sort is stable, so ties stay in the grid's order.
spec fn plain_ranking(trial: Trial, grid: Grid, top: Size) -> Ranking {
  passes = plain.passes(trial, grid, 0, grid.size).sorted_by(pass => (pass.gap, pass.squares))
  Ranking { pass_count: passes.size, best: passes.first_items(top) }
}

fn rank_screened(sweep: Sweep, sketcher: Sketcher, screening: Screening, top: Size) -> Ranking {
  pass_count = sweep.count(sketcher)
  if min(pass_count, top) == 0 { return Ranking { pass_count, best: [] } }

  // Once a subgrid has enough passing blends, none with a wider gap than the last of its best can
  // be wanted. So each larger grid can be screened with narrower bands.
  var widest: Mass = dose, best = List<Pass>()
  for subgrid in sweep.grid.subgrids() {
    if subgrid.size < top and subgrid.step != sweep.grid.step { continue }
    narrow = sketcher.bands_within(widest)
    judge = sketcher.judging(narrow)
    tools: Tools = :screened(judge, screening.narrowed(narrow))
    best = best_of(Sweep { grid: subgrid, plan: sweep.plan, tools }, top, sifted => {
      judge.passes(sifted.list, (batch, lane) => screening.order.number(batch, lane))
    }).best

    if best.get(top - 1) is some(last) { widest = last.gap }
  }

  // The count and the ranking come from different screens.
  if best.size != min(pass_count, top) { panic("a sweep's count and its ranking disagree") }
  Ranking { pass_count, best }
}

// Even an empty part takes a little time.
const most_rounds = 1024

fn best_of(sweep: Sweep, top: Size, passes: pure fn(Sifted) -> List<Pass>) -> Ranking {
  // Each part keeps its own best until its round ends, so a long list needs smaller parts.
  is_long = top > sweep.plan.passes_per_round / sweep.plan.parts
  rounds = if is_long { sweep.grid.size.ceil_div(sweep.plan.passes_per_round) } else { 1 }
  podium = sweep.fold(
    :list,
    Podium.new(top),
    (edit so_far, sifted) => so_far.add(passes(sifted)),
    Podium.join,
    rounds: rounds.clamp(1, most_rounds),
  )
  podium.ranking()
}
