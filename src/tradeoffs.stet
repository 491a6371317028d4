// Counts the blends that pass, and finds what paying more buys.
import ./blends { Grid }
import ./costs { Prices }
import ./frontiers { Frontier, Offer }
import ./plain
import ./plans { Plan }
import ./screens { Sifted }
import ./shortlists { Shortlist }
import ./sketches { Sketcher }
import ./sweeps { Sweep }
import ./trials { Pass, Trial }

// `offers` has the passing blends that no other beats, cheapest first.
pub data Tradeoff { pass_count: Size, offers: List<Offer> }

pub fn trade_off(trial: Trial, grid: Grid, prices: Prices, plan: Plan) -> Tradeoff {
  require grid.settings == trial.settings()

  sweep = Sweep.new(trial, grid, plan)
  if sweep.sketcher() is some(sketcher) { return trade_off_quickly(sweep, sketcher, prices) }
  frontier =
    unbeaten_in(sweep, prices, sifted => plain.passes(trial, grid, sifted.first, sifted.end))
  Tradeoff { pass_count: frontier.entries, offers: frontier.cheapest_first() }
}

fn trade_off_quickly(sweep: Sweep, sketcher: Sketcher, prices: Prices) -> Tradeoff {
  pass_count = sweep.count(sketcher)
  if pass_count == 0 { return Tradeoff { pass_count, offers: [] } }

  // Each of these subgrids is inside the next, where its offers already beat most of the blends.
  var offers = List<Offer>(), last_step = 100
  for subgrid in sweep.grid.subgrids() {
    if last_step % subgrid.step != 0 { continue }
    last_step = subgrid.step
    frontier = unbeaten_in(Sweep { ..sweep, grid: subgrid }, prices, sifted => {
      contenders(sketcher, sifted.list, prices, offers)
    })

    offers = frontier.cheapest_first()
  }

  if offers.is_empty() { panic("a sweep's count and its ranking disagree") }
  Tradeoff { pass_count, offers }
}

// Returns the listed blends that pass, less any that are further from the reference than a rival
// which is as cheap as all of them. Narrower bands rule those out without a full simulation.
fn contenders(sketcher: Sketcher, list: Shortlist, prices: Prices, rivals: [Offer]) -> List<Pass> {
  cheapest = list.least_cost(prices) else return []
  rival = frontiers.best_for(rivals, cheapest)?.pass
    else return sketcher.passes(list, (batch, lane) => batch.numbers[lane])
  narrow = sketcher.bands_within(rival.gap)
  var passes = sketcher.judging(narrow).passes(list, (batch, lane) => batch.numbers[lane])
  passes.retain(pass => (pass.gap, pass.squares) <= (rival.gap, rival.squares))
  passes
}

fn unbeaten_in(sweep: Sweep, prices: Prices, passes: pure fn(Sifted) -> List<Pass>) -> Frontier {
  sweep.fold(:list, Frontier.new(), (edit so_far, sifted) => {
    so_far.add(passes(sifted)
      .map(pass => Offer { cost: prices.cost(sweep.grid.blend(pass.number)), pass }))
  }, Frontier.join)
}
