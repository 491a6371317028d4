import random
import ./blends { Blend, Grid }
import ./fixtures { fractions, value }
import ./plain
import ./studies { Amount, Study }
import ./trials { Trial }

fn envelopes_of(trial: Trial, center: Blend) -> List<Envelope> {
  around(fractions(center), trial.intervals, SinkCurves.new(trial))
}

fn expect_inside(trial: Trial, envelopes: [Envelope], blend: Blend) {
  for i, ledger in plain.curve(trial, blend) {
    released = F64(ledger.released()) / F64(dose)
    expect value(envelopes[i].least, blend) <= released + 1e-12
    expect released - 1e-12 <= value(envelopes[i].most, blend)
  }
}

// Tries the center and its neighbor, where the limits are tightest, and blends that are far off.
fn expect_to_hold(study: Study, edit rng: random.Rng) {
  trial = Trial.new(study)
  grid = Grid.of(trial.settings(), 1) else panic("the grid is small")
  number = rng.below(grid.size)
  envelopes = envelopes_of(trial, grid.blend(number))
  for other in [number, max(number - 1, 0), rng.below(grid.size), rng.below(grid.size)] {
    expect_inside(trial, envelopes, grid.blend(other))
  }

  for i in 0..grid.settings {
    expect_inside(trial, envelopes, Blend.unmixed(grid.settings, i))
  }
}

test "every blend's curve is inside the envelopes around any center" (seed: u32) {
  var rng = random.new(seed)
  expect_to_hold(fixtures.varied_study(edit rng), edit rng)
}

test "they hold at every corner of the allowed ranges" {
  var rng = random.new(1), study = fixtures.extreme_study(each(0..fixtures.extreme_count))
  study.sample_ml = study.vessel_ml / 4.0
  expect_to_hold(study, edit rng)
}

test "they hold over a long timetable" {
  var rng = random.new(1)
  timetable = fixtures.open_bands(List.filled_by(200, i => Amount(F64(i + 1) / 4.0)))
  expect_to_hold(Study { ..fixtures.example(), timetable }, edit rng)
}

test "they're within a hundredth of a percent at the center" {
  center = Blend.of([25, 30, 45]) else panic("that's 100")
  for envelope in envelopes_of(Trial.new(fixtures.example()), center) {
    expect value(envelope.most, center) - value(envelope.least, center) < 1e-4
  }
}

test "they say nothing once the finest setting may saturate the liquid" {
  trial = Trial.new(Study { ..fixtures.example(), dose_mg: 3000.0 })
  for envelope in envelopes_of(trial, Blend.unmixed(3, 2)) {
    expect envelope == Envelope { least: Form.constant(3, 0.0), most: Form.constant(3, 1.0) }
  }
}
