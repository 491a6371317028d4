import random { Rng }
import ./blends { Grid }
import ./fixtures { first_batch, grid_of }
import ./plain
import ./studies { Amount, Study }

// Returns a batch's worth of neighbors, or of blends from all over the grid.
fn any_list(grid: Grid, edit rng: Rng) -> Shortlist {
  start = rng.below(grid.size)
  if rng.chance(0.5) {
    Shortlist.between(grid, start, min(start + width, grid.size))
  } else {
    fixtures.scattered_list(grid, edit rng)
  }
}

// The lanes stand in for the plain version here, since they agree with it to the last bit.
fn expect_within_limits(study: Study, edit rng: Rng) {
  trial = Trial.new(study)
  sketcher = Sketcher.new(trial)
  var exact = first_batch(any_list(grid_of(trial.settings(), 1), edit rng), trial)
  sketcher.simulator.simulate(edit exact, trial.intervals.size)
  mixed = exact.shares[..trial.settings() - 1]
  var vessels = Vessels {}, alive = exact.passing
  for i, leg in sketcher.legs {
    reading = vessels.stir(alive, leg, sketcher.leaps, sketcher.table, mixed)
    alive &= reading.trusted
    if alive == 0 { return }
    for k in 0..width {
      if has(alive, k) {
        expect (reading.released[k] - exact.released[i][k]).abs() <= u32(reading.error[k])
      }
    }

    vessels.take_sample(
      reading,
      leg.interval,
      trial.intervals[min(i + 1, trial.intervals.size - 1)],
    )
  }
}

test "a sketch is as close to the full simulation as it says" (seed: u32) {
  var rng = random.new(seed)
  expect_within_limits(fixtures.varied_study(edit rng), edit rng)
}

test "a sketch keeps its error limit at every corner of the allowed ranges" {
  var rng = random.new(1), study = fixtures.extreme_study(each(0..fixtures.extreme_count))
  study.sample_ml = study.vessel_ml / 4.0
  study.replace_samples = each(true, false)
  expect_within_limits(study, edit rng)
}

test "a sketch keeps its error limit over a long timetable" {
  var rng = random.new(1)
  timetable = fixtures.open_bands(List.filled_by(400, i => Amount(F64(i + 1) / 8.0)))
  expect_within_limits(
    Study { ..fixtures.example(), sample_ml: each(0.0, 10.0), timetable },
    edit rng,
  )
}

test "blends on the edges of the bands get the plain version's verdicts" (seed: u32) {
  var rng = random.new(seed), trial = Trial.new(fixtures.varied_study(edit rng))
  grid = grid_of(trial.settings(), 1)
  first = rng.below(grid.size)
  end = min(first + 1 + rng.below(3 * width), grid.size)
  trial = fixtures.with_tight_bands(trial, grid, first, end, edit rng)
  var passing = List<Int>()
  Sketcher.new(trial).each_batch(Shortlist.between(grid, first, end), :verdicts, batch => {
    for k, number in batch.numbers {
      if has(batch.passing, k) { passing.push(number) }
    }
  })

  expect passing == plain.passes(trial, grid, first, end).map(pass => Int(pass.number))
}

test "a list of several groups comes back whole, with few blends in doubt" {
  trial = Trial.new(fixtures.example())
  sketcher = Sketcher.new(trial)
  list = Shortlist.between(grid_of(trial.settings(), 1), 0, 5151)
  var passed = 0, doubted = 0
  sketcher.each_batch(list, :hundredths, batch => { passed += batch.passing.count_ones() })
  var batch = Batch.new(3, 6), at = Position.start()
  while batch.load(list, edit at) {
    doubted += sketcher.sketch(edit batch, :hundredths).samples.count(samples => samples > 0)
  }

  expect passed == 597 and doubted < passed / 3
}

test "a sketch that's beyond its limit stops the program" {
  trial = Trial.new(fixtures.example())
  var sketcher = Sketcher.new(trial)
  sketcher.legs[0].interval.minutes *= F32(each(0.9999, 1.0001))

  // An edge goes through the blend's sketch, so that its verdict is in doubt.
  var bands = trial.bands().map(band => Band { ..band, low: 0, high: dose })
  list = Shortlist.between(grid_of(trial.settings(), 1), 2000, 2001)
  var batch = first_batch(list, trial)
  _ = sketcher.sketch(edit batch, :verdicts)
  bands[0].high = batch.released[0][0]
  (judge, accuracy) = (sketcher.judging(bands), each(Accuracy.verdicts, :hundredths))
  expect fixtures.panic_in(() => judge.each_batch(list, accuracy, _ => {}))
    == "a sketch is further off than its limit allows"
}

test "a sketch's rounding is in doubt if its range has a half in it, even at its end" {
  (least, most, is_doubtful) = each(
    (49_998, 49_999, false),
    (49_999, 50_000, true),
    (50_000, 50_001, true),
    (50_001, 149_999, false),
  )
  expect has(near_a_half([i32(least); width], [i32(most); width]), 0) == is_doubtful
}

test "a sample at the very end of a stage isn't trusted" {
  // So small a dose keeps the pace at 1, and the stages depend only on the last sampling time.
  stages = Trial.new(fixtures.one_size(20.0, 1e-9, [4.0])).stages
  end = stages[..20].sum(stage => F64(stage.sink_minutes))
  (minute, is_trusted) = each((end, false), (end + stages[20].sink_minutes / 2.0, true))
  sketcher = Sketcher.new(Trial.new(fixtures.one_size(20.0, 1e-9, [Amount(minute), 4.0])))
  var vessels = Vessels {}
  reading = vessels.stir(1, sketcher.legs[0], sketcher.leaps, sketcher.table, [])
  expect has(reading.trusted, 0) == is_trusted
}

// Some terms are for cases so rare that no test meets them. If this fails, a limit has become
// narrower. Change the figure only once you've worked out that the new one holds.
test "a sketch's error limits are no narrower than when they were derived" {
  trial = Trial.new(Study { ..fixtures.example(), dose_mg: 280.0 })
  var batch =
    first_batch(Shortlist.between(grid_of(trial.settings(), 1), 2000, 2000 + width), trial)
  var total = 0
  for samples in 1..=trial.intervals.size {
    sketcher = Sketcher.new(Trial { ..trial, intervals: trial.intervals[..samples] })
    open =
      sketcher.judging(trial.bands()[..samples].map(band => Band { ..band, low: 0, high: dose }))
    total += open.sketch(edit batch, :exact).errors
      .filter(error => error != no_limit)
      .sum(error => Int(error))
  }

  expect total >= 425_139
}
