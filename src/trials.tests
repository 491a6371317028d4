import random
import ./fixtures

test "the capacity follows the liquid that's left, up to the whole dose" {
  // The vessel holds 1 mg in each of its 1,000 ml.
  study = Study { ..fixtures.one_size(20.0, 800.0, [1.0, 2.0, 3.0]), sample_ml: 300.0 }
  expect Trial.new(study).intervals.all(interval => interval.capacity == dose)
  drained = Trial.new(Study { ..study, replace_samples: false })
  expect drained.intervals.map(interval => Int(interval.capacity)) == [dose, 875_000_000, dose / 2]
}

test "samples may leave just the last bit of the smallest vessel" {
  count = each(1, 2, 3, 7, 100)
  minutes = List.filled_by(count, i => Amount(F64(i + 1)))
  var study = Study {
    ..fixtures.one_size(20.0, 1e-9, minutes),
    vessel_ml: 1e-9,
    replace_samples: false,
  }

  var sample_ml = 1e-9 / F64(count)
  while sample_ml * F64(count) >= 1e-9 { sample_ml = sample_ml.nextafter(0.0) }
  study.sample_ml = sample_ml
  last = Trial.new(study).intervals[count - 1]
  expect (last.capacity - dose / count).abs() <= 1 and last.sampled.is_near(1.0, 1e-12)
}

// A trial is all that a blend's curve and verdict are worked out from.
test "limits and costs don't change a trial" (seed: u32) {
  var rng = random.new(seed)
  study = fixtures.varied_study(edit rng)
  chosen = fixtures.any_limits(study.settings.size, edit rng)
  prices = fixtures.any_prices(study.settings.size, edit rng)
  settings = List.filled_by(study.settings.size, i => {
    studies.Setting {
      ..study.settings[i],
      min_share: chosen.ranges[i].least,
      max_share: chosen.ranges[i].most,
      cost_per_kg: prices.per_kg[i],
    }
  })

  expect Trial.new(Study {
    ..study,
    settings,
    max_settings: studies.SettingCount(chosen.max_settings),
  }) == Trial.new(study)
}
