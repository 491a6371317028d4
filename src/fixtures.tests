// Studies, grids and lists of blends for the other modules' tests.
import random { Rng }
import runtime
import sim
import tasks
import ./batches { Batch, Position, width }
import ./blends { Blend, Grid, Step }
import ./costs { Prices }
import ./forms { Form }
import ./grains
import ./limits { Limits, Range }
import ./plain
import ./shortlists { Run, Shortlist }
import ./studies { Amount, Hundredths, Price, Sampling, Setting, Study }
import ./trials { Band, Trial }

pub const example_json: [u8] = embed "../examples/study.json"

pub fn example() -> Study {
  studies.parse(example_json) catch _ { panic("the example is valid") }
}

// Returns a timetable whose bands accept anything.
pub fn open_bands(minutes: [Amount]) -> List<Sampling> {
  minutes.map(minute => Sampling { minute, low: 0, reference: 50, high: 100 })
}

// Returns a study's trial with these sampling times, which every blend passes.
pub fn open_trial(study: Study, minutes: [Amount]) -> Trial {
  Trial.new(Study { ..study, timetable: open_bands(minutes) })
}

// One size of grain, with round numbers: diffusion * solubility / density is 10 square micrometers
// a minute, and the vessel can hold 1,000 mg.
pub fn one_size(diameter_um: Amount, dose_mg: Amount, minutes: [Amount]) -> Study {
  Study {
    dose_mg,
    solubility_mg_per_ml: 1.0,
    density_g_per_ml: 1.2,
    diffusion_cm2_per_s: 2e-6,
    vessel_ml: 1000.0,
    sample_ml: 0.0,
    settings: [Setting { name: "only", diameters_um: [diameter_um], mass_percent: [100.0] }],
    timetable: open_bands(minutes),
  }
}

// Returns a study that a lab might run, from a sink to a dose of 20 times what can dissolve.
pub fn any_study(edit rng: Rng) -> Study {
  var settings = List<Setting>(), minutes = List<Amount>(), minute = 0.0
  for i in 0..=rng.below(4) { settings.push(any_setting(edit rng, "mill{i}")) }
  for _ in 0..=rng.below(8) {
    minute += any_amount(edit rng, 0.1, 200.0)
    minutes.push(minute)
  }

  vessel_ml = any_amount(edit rng, 50.0, 1000.0)
  solubility_mg_per_ml = any_amount(edit rng, 0.005, 5.0)
  Study {
    dose_mg: vessel_ml * solubility_mg_per_ml * any_amount(edit rng, 0.05, 20.0),
    solubility_mg_per_ml,
    density_g_per_ml: any_amount(edit rng, 1.0, 2.0),
    diffusion_cm2_per_s: any_amount(edit rng, 1e-6, 1e-5),
    max_layer_um: any_amount(edit rng, 10.0, 60.0),
    vessel_ml,
    sample_ml: vessel_ml * F64(rng.below(11)) / 100.0,
    replace_samples: rng.chance(0.5),
    settings,
    timetable: open_bands(minutes),
  }
}

// Returns such a study whose liquid could hold all of the dose, though perhaps only just.
pub fn soluble_study(edit rng: Rng) -> Study {
  study = any_study(edit rng)
  capacity_mg = study.solubility_mg_per_ml * study.volume_ml(study.timetable.size - 1)
  Study { ..study, dose_mg: capacity_mg * any_amount(edit rng, 0.1, 0.89) }
}

// Returns a study whose quantities may be anywhere in their ranges.
pub fn wild_study(edit rng: Rng) -> Study {
  var study = any_study(edit rng)
  study.dose_mg = wild_amount(edit rng)
  study.solubility_mg_per_ml = wild_amount(edit rng)
  study.density_g_per_ml = wild_amount(edit rng)
  study.diffusion_cm2_per_s = wild_amount(edit rng)
  study.max_layer_um = wild_amount(edit rng)
  for i in 0..study.settings.size { study.settings[i].diameters_um[0] = wild_amount(edit rng) }
  study
}

fn wild_amount(edit rng: Rng) -> Amount { F64(10).pow(17.9 * rng.float() - 8.95) }

// Returns a study of any of those three kinds. Some take samples of up to nearly the whole vessel.
pub fn varied_study(edit rng: Rng) -> Study {
  match rng.below(5) {
    0 => any_study(edit rng)
    1 => wild_study(edit rng)
    2 => {
      study = Study { ..soluble_study(edit rng), replace_samples: true }
      Study { ..study, sample_ml: 0.99 * rng.float() * study.vessel_ml }
    }
    else => soluble_study(edit rng)
  }
}

// Gives a study new settings, as many as are asked for.
pub fn with_settings(study: Study, count: Size, edit rng: Rng) -> Study {
  Study { ..study, settings: List.filled_by(count, i => any_setting(edit rng, "mill{i}")) }
}

fn any_setting(edit rng: Rng, name: Str) -> Setting {
  weights = List.filled_by(1 + rng.below(4), _ => any_amount(edit rng, 1.0, 300.0))
  Setting {
    name,
    diameters_um: weights.map(_ => any_amount(edit rng, 0.5, 500.0)),
    mass_percent: weights.map(weight => studies.MassPercent(weight / weights.sum() * 100.0)),
  }
}

fn any_amount(edit rng: Rng, low: F64, high: F64) -> Amount { low * (high / low).pow(rng.float()) }

// Returns limits of every kind, which may allow all the blends or none.
pub fn any_limits(settings: Size, edit rng: Rng) -> Limits {
  ranges = List.filled_by(settings, _ => {
    (a, b) = (rng.below(101), rng.below(101))
    match rng.below(8) {
      0 => Range { least: min(a, b), most: max(a, b) }
      1 => Range { least: min(a, b) }
      2 => Range { most: max(a, b) }
      3 => Range { least: a - a % 10, most: a - a % 10 }
      else => Range {}
    }
  })

  Limits { max_settings: 1 + rng.below(settings + 2), ranges }
}

pub fn no_limits(settings: Size) -> Limits {
  Limits { max_settings: settings, ranges: List.filled(settings, Range {}) }
}

pub fn limited_grid(chosen: Limits, step: Step) -> Grid {
  Grid.new(chosen, step) else panic("a test's grid can be numbered")
}

pub fn grid_of(settings: Size, step: Step) -> Grid { limited_grid(no_limits(settings), step) }

pub fn any_limited_grid(settings: Size, step: Step, edit rng: Rng) -> Grid {
  limited_grid(any_limits(settings, edit rng), step)
}

// Returns a batch's worth of blends from all over a grid.
pub fn scattered_list(grid: Grid, edit rng: Rng) -> Shortlist {
  var list = Shortlist.new(grid)
  for _ in 0..width {
    first = rng.below(grid.size)
    list.add(Run { first, size: 1 }, grid.blend(first).shares)
  }

  list
}

// Returns a list's first batch, with room for a trial's results.
pub fn first_batch(list: Shortlist, trial: Trial) -> Batch {
  var batch = Batch.new(trial.settings(), trial.intervals.size), at = Position.start()
  expect batch.load(list, edit at)
  batch
}

// Returns prices of any size. Some have so few values that many blends cost the same.
pub fn any_prices(settings: Size, edit rng: Rng) -> Prices {
  most = rng.choice([0, 1, 3, 10_000, 100_000_000]) else panic("there are sizes")
  Prices { per_kg: List.filled_by(settings, _ => Price(Hundredths.units(rng.below(most + 1)))) }
}

// Draws each band through the curves of two of the blends `first..end`, so that being a billionth
// out changes what passes.
pub fn with_tight_bands(
  take trial: Trial,
  grid: Grid,
  first: Size,
  end: Size,
  edit rng: Rng,
) -> Trial {
  one = plain.curve(trial, grid.blend(first + rng.below(end - first)))
  other = plain.curve(trial, grid.blend(first + rng.below(end - first)))
  for i in 0..one.size {
    (a, b) = (one[i].released(), other[i].released())
    trial.intervals[i].band = Band {
      low: min(a, b),
      reference: a - a % grains.hundredth,
      high: max(a, b),
    }
  }

  trial
}

pub const extreme_count = 1 << 7

// Each bit of `corner` puts one quantity at the bottom or the top of its range.
pub fn extreme_study(corner: Int) -> Study {
  ends = List.filled_by(7, bit => Amount(if (corner >> bit) & 1 == 0 { 1e-9 } else { 1e9 }))
  Study {
    ..one_size(ends[0], ends[1], [1e-9, 1.0, 1e9]),
    solubility_mg_per_ml: ends[2],
    density_g_per_ml: ends[3],
    diffusion_cm2_per_s: ends[4],
    max_layer_um: ends[5],
    vessel_ml: ends[6],
  }
}

pub fn fractions(blend: Blend) -> List<F64> { blend.shares.map(share => F64(share) / 100.0) }

pub fn value(form: Form, blend: Blend) -> F64 {
  var total = 0.0
  for i, first in fractions(blend) {
    for j, second in fractions(blend) { total += form.weight(i, j) * first * second }
  }

  total
}

// Returns the message of the panic that ends some work, or "" if there's none.
pub fn panic_in(work: concurrent fn()) -> Text {
  sim.allow_panics(1)
  tasks.isolated(f: work) catch _ {
    return "{(runtime.last_stop() else panic("it was stopped")).message}"
  }

  ""
}
