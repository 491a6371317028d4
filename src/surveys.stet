// Simulates a few blends from all over a grid, to find good centers for the envelopes. A poor
// center only makes a sweep slower. The envelopes' limits were worked out by hand, so some of the
// same scouts are then used to check them.
import parallel
import ./batches { Batch, Position, width }
import ./blends { Grid }
import ./envelopes { Envelope }
import ./forms { Form }
import ./grains { dose, one_percent }
import ./lanes { Simulator }
import ./screens { Screen }
import ./shortlists { Run, Shortlist }
import ./sinks { SinkCurves }
import ./trials { Band, Trial }

// Envelopes for each sample. Those in `low` are tight for blends that only just pass its band's low
// edge, and so on.
pub data Survey { low: List<Envelope>, reference: List<Envelope>, high: List<Envelope> }

type Level = low | reference | high

// Blends that pass, and are on this edge in one of the samples `first..end`, or are on the
// reference in all of them.
type Target { level: Level, first: Size, end: Size }

// Returns none if the envelopes say nothing, since the liquid may be saturated from the start.
pub fn Survey.at_edges(self, bands: [Band], most_bands: Size) -> Screen? {
  if @reference[0].least.reach() == 0.0 { none } else { Screen.new(bands, @low, @high, most_bands) }
}

// Returns a screen for bands that are much narrower than the study's.
pub fn Survey.at_reference(self, bands: [Band], most_bands: Size) -> Screen {
  Screen.new(bands, @reference, @reference, most_bands)
}

// In a longer timetable, neighboring samples share their centers.
const max_groups = 8

pub fn Survey.of(trial: Trial, simulator: Simulator, grid: Grid, scouts: Size) -> Survey {
  samples = trial.intervals.size
  var targets: List<Target> = [Target { level: :reference, first: 0, end: samples }]
  for first in 0..samples by samples.ceil_div(max_groups) {
    end = min(first + samples.ceil_div(max_groups), samples)
    for level in [Level.low, Level.high] { targets.push(Target { level, first, end }) }
  }

  (centers, witnesses) = scout(targets, trial.bands(), simulator, grid, scouts)
  curves = SinkCurves.new(trial)
  found = parallel.filled_by(targets.size, i => {
    var all = envelopes.around(centers[i], trial.intervals[..targets[i].end], curves)
    for sample in targets[i].first..targets[i].end {
      if not witnesses.all(batch => is_inside(batch, sample, all[sample])) {
        panic("a blend's curve is outside its envelope")
      }
    }

    all.split_off(targets[i].first)
  })

  var survey = Survey { low: [], reference: [], high: [] }
  for i, target in targets {
    match target.level {
      :low => survey.low.extend(found[i])
      :reference => survey.reference.extend(found[i])
      :high => survey.high.extend(found[i])
    }
  }

  survey
}

// The envelopes are checked on one batch of scouts in this many.
const batches_per_witness = 8

// Returns a center for each target, and the batches to check the envelopes on. Each center is the
// mean of the scouts, weighted heavily toward those that are nearest its target.
fn scout(
  targets: [Target],
  bands: [Band],
  simulator: Simulator,
  grid: Grid,
  scouts: Size,
) -> (List<List<F64>>, List<Batch>) {
  unjudged = simulator.judging(bands.map(band => Band { ..band, low: 0, high: dose }))
  batch_count = scouts.ceil_div(width)
  parts = parallel.filled_by(batch_count, part => {
    var list = Shortlist.new(grid)
    for i in part * width..(part + 1) * width {
      first =
        grid.size.mul_div(2 * i + 1, 2 * batch_count * width, :down) else panic("it's in the grid")
      list.add(Run { first, size: 1 }, grid.blend(first).shares)
    }

    var batch = Batch.new(grid.settings, bands.size), at = Position.start()
    _ = batch.load(list, edit at)
    unjudged.simulate(edit batch, bands.size)
    batch.measure_gaps(unjudged.intervals)
    (weigh(batch, targets, bands), if part % batches_per_witness == 0 { batch } else { none })
  })

  centers = List.filled_by(targets.size, i => {
    totals = List.filled_by(grid.settings, s => parts.sum(part => part.0[i * grid.settings + s]))
    totals.map(total => total / totals.sum())
  })

  (centers, parts.filter_map(part => part.1))
}

// Whether each lane's mass at a sample is inside an envelope. The tenth of a billionth allows for
// rounding in the forms' values.
simd fn is_inside(batch: Batch, sample: Size, envelope: Envelope) -> Bool {
  (least, most) = (masses(envelope.least, batch), masses(envelope.most, batch))
  every k, released in batch.released[sample] { least[k] - 0.1 <= F64(released) <= most[k] + 0.1 }
}

// Returns a form's value for each lane's blend, in billionths of the dose.
inline fn masses(form: Form, batch: Batch) -> [F64; width] {
  var total = [0.0; width]
  for i, first in batch.shares {
    for j, second in batch.shares {
      weight = form.weight(i, j) * F64(dose / (100 * 100))
      for k in 0..width { total[k] += weight * F64(first[k] * second[k]) }
    }
  }

  total
}

// Returns the weighted total of each setting's shares, for each target.
simd fn weigh(batch: Batch, targets: [Target], bands: [Band]) -> List<F64> {
  var outside = [i32(0); width], totals = List<F64>()
  for i, band in bands {
    for k, released in batch.released[i] {
      outside[k] = max(outside[k], max(i32(band.low) - released, released - i32(band.high)))
    }
  }

  for target in targets {
    var distance = copy batch.gap, weights = [0.0; width]
    if target.level is not :reference {
      distance = [i32(dose); width]
      for i in target.first..target.end {
        edge = i32(if target.level is :low { bands[i].low } else { bands[i].high })
        for k, released in batch.released[i] {
          distance[k] = min(distance[k], max(released - edge, edge - released))
        }
      }
    }

    for k in 0..width {
      percent = F64(max(distance[k], outside[k])) / F64(one_percent)
      weights[k] = 1.0 / (0.1 + percent * percent).powi(3)
    }

    for shares in batch.shares {
      var total = 0.0
      for k in 0..width { total += weights[k] * F64(shares[k]) }
      totals.push(total)
    }
  }

  totals
}
