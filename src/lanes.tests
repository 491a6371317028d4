import random { Rng }
import ./batches { Position }
import ./fixtures { first_batch, grid_of }
import ./shortlists { Shortlist }
import ./trials { Pass }
import ./studies { Study }
import ./plain

// Returns the blends numbered `first..end` that pass, loading them as a sweep does.
fn passes(trial: Trial, grid: Grid, first: Size, end: Size) -> List<Pass> {
  (simulator, list) = (Simulator.new(trial), Shortlist.between(grid, first, end))
  var found = List<Pass>(), batch = Batch.new(grid.settings, trial.intervals.size)
  var at = Position.start()
  while batch.load(list, edit at) {
    simulator.simulate(edit batch, trial.intervals.size)
    batch.measure_gaps(trial.intervals)
    batch.add_passes(edit found, trial.intervals, lane => batch.numbers[lane])
  }

  found
}

// Compares the two versions on a stretch of the grid that has blends on every edge.
fn expect_agreement(study: Study, edit rng: Rng) {
  step = rng.choice([1, 5, 20]) else panic("there are steps")
  grid = grid_of(study.settings.size, step)
  first = rng.below(grid.size)
  end = min(first + 1 + rng.below(3 * width), grid.size)
  trial = fixtures.with_tight_bands(Trial.new(study), grid, first, end, edit rng)
  found = passes(trial, grid, first, end)
  expect found == plain.passes(trial, grid, first, end)
  expect found.size > 0

  verdicts = Simulator.new(trial).verdicts(grid, first, min(end - first, width))
  for k in 0..width {
    expect has(verdicts, k) == found.any(pass => pass.number == first + k)
  }
}

test "the lanes pass the plain version's blends" (seed: u32) {
  var rng = random.new(seed)
  expect_agreement(fixtures.any_study(edit rng), edit rng)
}

test "the lanes pass the plain version's blends at every corner of the allowed ranges" {
  var rng = random.new(1), study = fixtures.extreme_study(each(0..fixtures.extreme_count))
  study.sample_ml = study.vessel_ml / 4.0
  study.replace_samples = each(true, false)
  expect_agreement(study, edit rng)
}

test "the lanes pass the plain version's blends in studies that no lab would run" (seed: u32) {
  var rng = random.new(seed)
  expect_agreement(fixtures.wild_study(edit rng), edit rng)
}

test "lanes whose blends are far apart each follow the plain version's curve" (seed: u32) {
  var rng = random.new(seed)
  trial = Trial.new(fixtures.any_study(edit rng))
  grid = grid_of(trial.settings(), 1)
  var batch = first_batch(fixtures.scattered_list(grid, edit rng), trial)
  Simulator.new(trial).simulate(edit batch, trial.intervals.size)
  for k, number in batch.numbers {
    expect batch.released.map(row => Int(row[k]))
      == plain.curve(trial, grid.blend(number)).map(ledger => Int(ledger.released()))
  }
}

test "each lane's dissolved and withdrawn masses are the ledger's" (seed: u32) {
  var rng = random.new(seed)
  trial = Trial.new(fixtures.varied_study(edit rng))
  grid = grid_of(trial.settings(), 1)
  batch = first_batch(fixtures.scattered_list(grid, edit rng), trial)
  curves = batch.numbers.map(number => plain.curve(trial, grid.blend(number)))
  (rows, mixed) = (Simulator.new(trial).rows, whole_shares(batch))
  var vessels = Vessels.new(rows, mixed)
  for i, interval in trial.intervals {
    vessels.stir(batch.passing, interval, rows, mixed)
    for k, curve in curves {
      expect vessels.dissolved[k] == curve[i].dissolved
      expect vessels.withdrawn[k] == curve[i].withdrawn
    }

    vessels.withdraw(interval.sampled)
  }
}

test "a lane that has dissolved everything stays in the last stage" {
  trial = Trial.new(fixtures.one_size(20.0, 1.0, [60.0, 120.0]))
  grid = grid_of(1, 1)
  expect passes(trial, grid, 0, 1)
    == [Pass { number: 0, gap: grains.dose / 2, squares: grains.dose * grains.dose / 2 }]
}

test "a sum of squares is exact beyond 64 bits" {
  // The reference is half of the dose, and all of it has dissolved by the first sample.
  minutes = List.filled_by(100, i => studies.Amount(F64(60 + i)))
  var trial = Trial.new(fixtures.one_size(20.0, 1.0, minutes))
  trial.intervals[0].band.reference = grains.dose - 1
  grid = grid_of(1, 1)
  half = grains.dose / 2
  expected = Pass { number: 0, gap: half, squares: i128(half * half) * 99 + 1 }
  expect passes(trial, grid, 0, 1) == [expected]
  expect plain.passes(trial, grid, 0, 1) == [expected]
}
