import ./blends { Step }
import ./fixtures { open_trial }
import ./limits { Limits, Range }

// Returns how many bands are screened, in a grid whose only limit is `max_settings`.
fn screened_bands(settings: Size, max_settings: Int, step: Step, samples: Size) -> Size? {
  ranges = List.filled(settings, Range {})
  grid = fixtures.limited_grid(Limits { max_settings, ranges }, step)
  brief = open_trial(fixtures.example(), [5.0])
  trial = Trial { ..brief, intervals: List.filled(samples, brief.intervals[0]) }
  :screened(_, most_bands) = Plan {}.method(trial, grid, may_reorder: false) else return none
  most_bands
}

test screened_bands {
  6, 6, 1, 2880   => 2880
  12, 3, 1, 8     => 8
  12, 3, 1, 48    => 48
  12, 3, 1, 2880  => 16
  24, 3, 4, 2880  => 16
  20, 3, 4, 2880  => none
  24, 24, 20, 360 => none
  3, 3, 1, 8      => none
  4, 4, 2, 8      => 8
  25, 3, 4, 8     => none
}
