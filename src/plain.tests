import ./fixtures { grid_of, one_size }
import ./grains { one_percent }
import ./studies { Study }

fn curve_of(study: Study) -> List<Ledger> { curve(Trial.new(study), Blend.unmixed(1, 0)) }

fn percent(mass: Mass) -> F64 { F64(mass) / F64(one_percent) }

test "a tiny dose dissolves as it would in a sink" {
  ledgers = curve_of(one_size(20.0, 1e-6, [1.8, 3.75, 6.0]))
  expect percent(ledgers[0].released()).is_near(48.8, 0.005)
  expect percent(ledgers[1].released()).is_near(87.5, 0.005)
  expect ledgers[2].solid == 0
}

test "a dose that just saturates the vessel follows the negative two-thirds law" {
  // The pace is the fraction that's still solid, which is then (1 + minutes / 1500) ^ -1.5.
  ledgers = curve_of(one_size(2000.0, 1000.0, [4500.0, 36_000.0]))
  expect percent(ledgers[0].solid).is_near(12.5, 0.005)
  expect percent(ledgers[1].solid).is_near(0.8, 0.005)
}

test "a saturated vessel only dissolves more when a sample is replaced" {
  study = Study { ..one_size(0.1, 4000.0, [10.0, 20.0, 30.0]), sample_ml: 125.0 }
  replaced = curve_of(study)
  unreplaced = curve_of(Study { ..study, replace_samples: false })
  taken = each(0..3)
  expect percent(replaced[taken].dissolved).is_near(25.0, 1e-6)
  expect percent(replaced[taken].withdrawn).is_near(3.125 * F64(taken), 1e-6)
  expect percent(unreplaced[taken].solid).is_near(75.0, 1e-6)
  expect percent(unreplaced[taken].withdrawn).is_near(3.125 * F64(taken), 1e-6)
}

test "every corner of the allowed ranges gives a curve" {
  study = fixtures.extreme_study(each(0..fixtures.extreme_count))
  soluble = 100.0 * study.solubility_mg_per_ml * study.vessel_ml / study.dose_mg
  expect curve_of(study).all(ledger => percent(ledger.released()) <= soluble + 1e-9)
}

test "a blend passes on a band's edge, and fails a billionth outside it at any one time" {
  var trial = Trial.new(fixtures.example())
  grid = grid_of(3, 50)
  for i, ledger in curve(trial, grid.blend(1)) {
    exact = ledger.released()
    trial.intervals[i].band = trials.Band { low: exact, reference: exact, high: exact }
  }

  expect passes(trial, grid, 0, grid.size) == [Pass { number: 1, gap: 0, squares: 0 }]

  sample = each(0..6)
  moved = trial.intervals[sample].band.reference + each(-1, 1)
  trial.intervals[sample].band = trials.Band { low: moved, reference: moved, high: moved }
  expect passes(trial, grid, 0, grid.size) == []
}

test "the gap is the widest at any time, on either side of the reference" {
  // The reference is 50% throughout, and the grains are gone at minute 5.
  (minutes, expected) = each(([1.8, 3.75], 37.5), ([1e-9, 3.75], 50.0), ([1.8, 6.0], 50.0))
  trial = Trial.new(one_size(20.0, 1e-6, minutes.map(minute => studies.Amount(minute))))
  found = passes(trial, grid_of(1, 1), 0, 1)
  expect percent(found[0].gap).is_near(expected, 0.005)
}
