import ./fixtures { grid_of, open_trial }
import ./grains { dose }
import ./rankings

test "every blend is tried once, however the grid is cut up" {
  plan = Plan {
    is_plain: each(false, true),
    parts: each(1, 2, 64),
    blends_per_list: each(1, 7, 33, 100),
    least_screened: each(0, 100),
    scouts: 1,
  }

  trial = open_trial(fixtures.example(), [5.0])
  (grid, sketcher) = (grid_of(3, 10), Sketcher.new(trial))
  listed = Sweep.new(trial, grid, plan).fold(
    :list,
    List<Int>(),
    (edit numbers, sifted) => {
      for pass in sketcher.passes(sifted.list, (batch, lane) => batch.numbers[lane]) {
        numbers.push(pass.number)
      }
    },
    (edit numbers, take more) => numbers.append(more),
    rounds: each(1, 3),
  )

  ranking = rankings.rank(trial, grid, plan, 100)
  expect listed == List.filled_by(66, i => i)
  expect ranking.pass_count == 66 and ranking.best.map(pass => Int(pass.number)).sorted() == listed
}

// Returns a sweep of a trial whose screen was made for other bands.
fn misscreened(trial: Trial, grid: Grid, plan: Plan, wrong: [Band]) -> Sweep {
  sweep = Sweep.new(trial, grid, Plan { ..plan, least_screened: 0 })
  :screened(sketcher, screening) = sweep.tools else panic("the sweep is screened")
  screen = screening.survey.at_edges(wrong, wrong.size) else panic("the liquid isn't saturated")
  Sweep { ..sweep, tools: :screened(sketcher, Screening { ..screening, screen }) }
}

test "a screen that passes too many blends, or too few, stops the program" {
  trial = Trial.new(fixtures.example())
  grid = grid_of(3, 1)
  (slip, purpose) = each((1, Purpose.count), (-1, Purpose.count), (-1, Purpose.list))
  wrong = trial.bands().map(band => Band { ..band, low: band.low - slip * grains.one_percent })
  sweep =
    misscreened(trial, grid, Plan { blends_per_list: 8, scouts: 256, least_per_audit: 0 }, wrong)
  expect fixtures.panic_in(() => {
    _ = sweep.fold(purpose, 0, (edit _, _) => {}, (edit _, take _) => {})
  }) == "a sweep and a full simulation disagree about which blends pass"
}

test "even the smallest sweep is audited" {
  // Every blend passes, and the screen rules them all out.
  (open, grid) = (open_trial(fixtures.example(), [5.0]), grid_of(3, each(1, 10, 100)))
  sketcher = Sketcher.new(open)
  closed = open.bands().map(band => Band { ..band, low: dose })
  sweep = misscreened(open, grid, Plan { scouts: 1 }, closed)
  expect fixtures.panic_in(() => { _ = sweep.count(sketcher) })
    == "a sweep and a full simulation disagree about which blends pass"
}
