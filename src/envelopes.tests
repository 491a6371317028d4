import random
import ./blends { Blend }
import ./fixtures { fractions, grid_of, value }
import ./plain
import ./studies { Amount, Study }
import ./trials { Trial }

fn envelopes_of(trial: Trial, center: Blend) -> List<Envelope> {
  around(fractions(center), trial.intervals, SinkCurves.new(trial))
}

fn expect_inside(trial: Trial, envelopes: [Envelope], blend: Blend) {
  for i, ledger in plain.curve(trial, blend) {
    released = F64(ledger.released()) / F64(dose)
    expect value(envelopes[i].least, blend) <= released + 1e-12
    expect released - 1e-12 <= value(envelopes[i].most, blend)
  }
}

// Tries the center and its neighbor, where the limits are tightest, and blends that are far off.
fn expect_to_hold(study: Study, edit rng: random.Rng) {
  trial = Trial.new(study)
  grid = grid_of(trial.settings(), 1)
  number = rng.below(grid.size)
  envelopes = envelopes_of(trial, grid.blend(number))
  for other in [number, max(number - 1, 0), rng.below(grid.size), rng.below(grid.size)] {
    expect_inside(trial, envelopes, grid.blend(other))
  }

  for i in 0..grid.settings {
    expect_inside(trial, envelopes, Blend.unmixed(grid.settings, i))
  }
}

test "every blend's curve is inside the envelopes around any center" (seed: u32) {
  var rng = random.new(seed)
  expect_to_hold(fixtures.varied_study(edit rng), edit rng)
}

test "the envelopes hold at every corner of the allowed ranges" {
  var rng = random.new(1), study = fixtures.extreme_study(each(0..fixtures.extreme_count))
  study.sample_ml = study.vessel_ml / 4.0
  expect_to_hold(study, edit rng)
}

test "the envelopes hold over a long timetable" {
  var rng = random.new(1)
  timetable = fixtures.open_bands(List.filled_by(200, i => Amount(F64(i + 1) / 4.0)))
  expect_to_hold(Study { ..fixtures.example(), timetable }, edit rng)
}

test "the envelopes are within a hundredth of a percent at their center" {
  center = Blend.of([25, 30, 45]) else panic("that's 100")
  for envelope in envelopes_of(Trial.new(fixtures.example()), center) {
    expect value(envelope.most, center) - value(envelope.least, center) < 1e-4
  }
}

test "the envelopes say nothing once the finest setting may saturate the liquid" {
  trial = Trial.new(Study { ..fixtures.example(), dose_mg: 3000.0 })
  for envelope in envelopes_of(trial, Blend.unmixed(3, 2)) {
    expect envelope == Envelope { least: Form.constant(3, 0.0), most: Form.constant(3, 1.0) }
  }
}

// A blend in the smooth model, which has no rounding.
type Smooth { blend: Blend, sink_minute: F64 = 0.0, withdrawn: F64 = 0.0 }

fn Smooth.released(self, sink_minute: F64, curves: SinkCurves) -> F64 {
  curves.at(sink_minute).at(fractions(@blend))
}

// Returns how long it takes to reach a sink time, which is negative if it has passed that.
fn Smooth.minutes_to(self, mark: F64, interval: Interval, curves: SinkCurves) -> F64 {
  (from, to) = (min(@sink_minute, mark), max(@sink_minute, mark))
  var piece = curves.piece(from), minutes = 0.0
  loop {
    length = min(piece.to, to) - piece.from
    pace = interval.pace(@released(piece.from, curves) - @withdrawn)
    drop = interval.fall() * curves.slope(piece).at(fractions(@blend)) * length / pace
    minutes += length / pace * if drop == 0.0 { 1.0 } else { -(-drop).log1p() / drop }
    if piece.to >= to {
      return if mark < @sink_minute { -minutes } else { minutes }
    }

    piece = curves.after(piece)
  }
}

// Runs for an interval, by Newton's method, and takes the sample.
fn Smooth.stir(edit self, interval: Interval, curves: SinkCurves) {
  var left = F64(interval.minutes)
  for _ in 0..12 {
    next = @sink_minute + left * interval.pace(@released(@sink_minute, curves) - @withdrawn)
    left -= @minutes_to(next, interval, curves)
    @sink_minute = next
  }

  @withdrawn += interval.sampled * (@released(@sink_minute, curves) - @withdrawn)
}

fn expect_estimated(actual: F64, estimate: Estimate, blend: Blend, tolerance: F64) {
  off = actual - estimate.line.at(fractions(blend))
  expect -value(estimate.below, blend) - tolerance
    <= off
    <= value(estimate.above, blend) + tolerance
}

// An envelope has so much slack that it can hide a slip in either of these.
test "the lag and the withdrawn mass are within their own limits" (seed: u32) {
  var rng = random.new(seed), study = fixtures.soluble_study(edit rng)
  if rng.chance(0.5) {
    study = Study { ..study, replace_samples: true, sample_ml: 0.9 * rng.float() * study.vessel_ml }
  }

  trial = Trial.new(study)
  curves = SinkCurves.new(trial)
  grid = grid_of(trial.settings(), 10)
  middle = grid.blend(rng.below(grid.size))
  center = fractions(middle)
  var others =
    [middle, grid.blend(rng.below(grid.size)), grid.blend(0)].map(blend => Smooth { blend })
  var course = Course.new(center.size)
  for sample, interval in trial.intervals {
    window = course.window.next(interval, curves) else return
    if sample > 0 {
      course.carry_lag(trial.intervals[sample - 1], interval, window)
    }

    course.window = window
    if not course.stir(center, interval, curves) { return }
    _ = course.take_sample(center, sample, interval, curves)
    for edit other in others {
      lag = other.minutes_to(course.mark, interval, curves) - interval.minutes
      expect_estimated(lag, course.lag, other.blend, 1e-11 * course.mark)
      other.stir(interval, curves)
      expect_estimated(other.withdrawn, course.withdrawn, other.blend, 0.0)
    }
  }
}

// Some terms are for cases so rare that no test meets them. If this fails, a limit has become
// narrower. Change the figure only once you've worked out that the new one holds.
test "the envelopes are no narrower than when they were derived" {
  trial = Trial.new(Study { ..fixtures.example(), sample_ml: 100.0 })
  envelopes = envelopes_of(trial, Blend.of([25, 30, 45]) else panic("that's 100"))
  blend = Blend.of([30, 30, 40]) else panic("that's 100")
  expect envelopes.sum(envelope => value(envelope.most, blend) - value(envelope.least, blend))
    >= 0.0396007632
}
