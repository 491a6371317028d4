import random
import ./fixtures { grid_of }
import ./forms

// Returns the integral of 1 / pace through some stages, where the pace is 1 at the leap's mean, and
// falls by `q` for the whole dose. `first` is how far the leap starts from its mean.
fn exact_minutes(stages: [Stage], fractions: [F64], first: F64, q: F64) -> F64 {
  var pace = 1.0 - q * first, minutes = 0.0
  for stage in stages {
    drop = q * mixed(stage.losses.map(loss => F64(loss) / F64(one_percent)), fractions)
    minutes += stage.sink_minutes
      * if drop == 0.0 { 1.0 / pace } else { -(-drop / pace).log1p() / drop }
    pace -= drop
  }

  minutes
}

fn mixed(amounts: [F64], fractions: [F64]) -> F64 { forms.Line { values: amounts }.at(fractions) }

test "a leap is timed as closely as its roughness says, down to the least pace" (seed: u32) {
  var rng = random.new(seed)
  trial = Trial.new(fixtures.any_study(edit rng))
  grid = grid_of(trial.settings(), 25)
  fractions = fixtures.fractions(grid.blend(rng.below(grid.size)))
  leaps = Leaps.new(trial).all
  for i in 1..leaps.size {
    stages = trial.stages[leaps[i - 1].first_stage..leaps[i].first_stage]
    minutes = stages.sum(stage => F64(stage.sink_minutes))
    fits = List.filled_by(grid.settings, setting => Fit.of(stages, setting, minutes))
    mean = mixed(fits.map(fit => fit.mean), fractions)
    spread = mixed(fits.map(fit => fit.spread), fractions)
    for q in [0.1, 1.0, 3.0, 10.0] {
      error = minutes / (1.0 - (q * spread).powi(2)) - exact_minutes(stages, fractions, -mean, q)
      limit = leaps[i - 1].roughness * (q * max(q, 1.0)).powi(2)
      expect error.abs() <= limit * (1.0 + 1e-6) + 1e-14 * minutes
    }
  }
}
