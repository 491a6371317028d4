// Several stages taken as one, for a quick estimate of how long a blend needs to get through them.
//
// That time is the integral of 1 / pace over sink time. A leap replaces the released mass with the
// straight line that fits it best, and integrates that by the two-point Gauss rule.
import ./batches
import ./grains { Stage, one_percent }
import ./trials { Trial }

// With q the fall in pace for the whole dose over the pace, the rule is wrong by at most
// `roughness * q^2 * max(q, 1)^2 / pace` minutes, while the pace is at least `rounding.least_pace`.
pub data Leap { first_stage: Size, sink_minutes: F32, roughness: F32 }

// The leaps cover all the stages, so the last of them never ends. The other lists have one weight
// for each setting, for each leap.
pub type Leaps {
  pub readonly all: List<Leap>,
  pub readonly starts: List<i32>,   // To mix the mass that's been released when the leap starts,
  pub readonly means: List<F32>,    // its mean through the leap,
  pub readonly spreads: List<F32>,  // and how far the line is from that at the two Gauss points.
}

// A lane takes single stages from the start of the leap that its sample falls in, so leaps are
// short. Those that end well before the first sample can be longer, and their errors count for less
// too.
const short = 7
const long = 16

pub fn Leaps.new(trial: Trial) -> Leaps {
  var leaps = Leaps { all: [], starts: [], means: [], spreads: [] }
  var first = 0, minute = 0.0, released = List.filled(trial.settings(), 0)
  last = trial.stages.size - 1
  while first <= last {
    is_early = minute < trial.intervals[0].minutes / 3.0
    end = max(min(first + if is_early { long } else { short }, last), first + 1)
    stages = trial.stages[first..end]
    leaps.add(first, stages, released)
    for stage in stages {
      minute += stage.sink_minutes
      for i, loss in stage.losses { released[i] += loss }
    }

    first = end
  }

  leaps
}

fn Leaps.add(edit self, first_stage: Size, stages: [Stage], released: [Int]) {
  last = released[released.size - 1]
  @starts.push(i32(100 * last))
  for mass in released[..released.size - 1] { @starts.push(i32(mass - last)) }

  minutes = stages.sum(stage => F64(stage.sink_minutes))
  fits = List.filled_by(released.size, setting => Fit.of(stages, setting, minutes))
  unit = F64(one_percent)
  means = List.filled_by(fits.size, i => F64(released[i]) + fits[i].mean * unit)
  @means.extend(batches.weights(means))
  @spreads.extend(batches.weights(fits.map(fit => fit.spread * unit)))
  @all.push(Leap {
    first_stage,
    sink_minutes: F32(minutes),
    roughness: F32(minutes * roughness(fits)),
  })
}

// How a setting's release through a leap compares with its best line, in fractions of the setting.
// `spread` and `misfit` are root mean squares: of the line about its mean, and of the release about
// the line. `reach` is the furthest that the release gets from its mean.
type Fit { mean: F64, spread: F64, misfit: F64, reach: F64 }

fn Fit.of(stages: [Stage], setting: Size, minutes: F64) -> Fit {
  // Time runs from -1/2 to 1/2 through the leap.
  var time = -0.5, released = 0.0, mean = 0.0, tilt = 0.0, mean_square = 0.0
  for stage in stages {
    part = if 0.0 < minutes < F64.infinity() { stage.sink_minutes / minutes } else { 0.0 }
    loss = F64(stage.losses[setting]) / F64(one_percent)
    halfway = released + loss / 2.0
    mean += part * halfway
    tilt += part * (halfway * (time + part / 2.0) + loss * part / 12.0)
    mean_square += part * (halfway * halfway + loss * loss / 12.0)
    time += part
    released += loss
  }

  spread = tilt * F64(12).sqrt()
  misfit = (max(mean_square - mean * mean - spread * spread, 0.0) + 1e-16).sqrt()
  Fit { mean, spread, misfit, reach: max(mean, released - mean) }
}

// The mean of 1 / pace is a series in the moments of the released mass about its mean. This limits
// what the rule misses of the second, of the third, and of all the rest. No blend has a larger
// spread, misfit or reach than the largest of the settings'.
fn roughness(fits: [Fit]) -> F64 {
  var spread = 0.0, misfit = 0.0, reach = 0.0
  for fit in fits {
    (spread, misfit, reach) =
      (max(spread, fit.spread), max(misfit, fit.misfit), max(reach, fit.reach))
  }

  second = misfit * misfit
  third = 2.7 * spread * spread * misfit + (7.0 * spread + reach) * second

  // At the least pace q is 10, and a long leap's reach is at most 0.08.
  rest = reach * reach * (spread * spread + second) / (1.0 - 10.0 * reach)
  second + third + rest
}
