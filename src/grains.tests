import random
import ./fixtures { example, one_size }
import ./studies { Setting }

// The plain version of `Powders.solids`, which takes one size of one setting at a time.
fn plain_solids(study: Study, sink_minutes: F64) -> List<Int> {
  diffusion_um2_per_minute = study.diffusion_cm2_per_s * 1e8 * 60.0
  density_mg_per_ml = study.density_g_per_ml * 1000.0
  wear = diffusion_um2_per_minute * study.solubility_mg_per_ml / density_mg_per_ml * sink_minutes
  study.settings.map(setting => {
    solid = fraction_left(setting, study.max_layer_um, wear) * F64(one_percent)
    solid.round().to_int() else panic("a fraction is finite")
  })
}

fn fraction_left(setting: Setting, max_layer: F64, wear: F64) -> F64 {
  var percent_left = 0.0
  for i, diameter in setting.diameters_um {
    radius = diameter / 2.0
    percent_left += setting.mass_percent[i] * (worn(radius, max_layer, wear) / radius).powi(3)
  }

  percent_left / setting.mass_percent.sum()
}

fn worn(radius: F64, max_layer: F64, wear: F64) -> F64 {
  layer = min(radius, max_layer)
  reserve = layer * (radius - layer / 2.0) - wear
  if reserve <= 0.0 { return 0.0 }
  if reserve <= max_layer * max_layer / 2.0 { return (2.0 * reserve).sqrt() }
  reserve / max_layer + max_layer / 2.0
}

fn solids(study: Study, sink_minutes: F64) -> List<Int> { Powders.of(study).solids(sink_minutes) }

test "the tables give the plain version's solids, whichever settings share sizes" (seed: u32) {
  var rng = random.new(seed)
  var study = fixtures.with_settings(fixtures.varied_study(edit rng), 1 + rng.below(20), edit rng)
  diameters_um = List.filled_by(1 + rng.below(20), _ => studies.Amount(1.0 + 99.0 * rng.float()))
  for edit setting in study.settings {
    if rng.chance(0.1) { continue }
    weights = diameters_um.map(_ => 0.1 + rng.float())
    mass_percent = weights.map(weight => studies.MassPercent(weight / weights.sum() * 100.0))
    setting = Setting { name: setting.name, diameters_um, mass_percent }
  }

  for minutes in [0.0, rng.float(), 100.0 * rng.float()] {
    expect solids(study, minutes) == plain_solids(study, minutes)
  }
}

test "a small grain's surface shrinks steadily" {
  // A radius of 10 lasts 10 * 10 / 2 / 10 = 5 minutes, and is halved after three quarters of that.
  study = one_size(20.0, 1.0, [60.0])
  expect solids(study, 0.0) == [one_percent]
  expect solids(study, 3.75) == [one_percent / 8]
  expect solids(study, 5.0) == [0]
}

test "a large grain follows the cube-root law until it's as small as its layer" {
  // A radius of 120 loses 10 / 30 a minute, until it's 30. That lasts another 45 minutes.
  study = one_size(240.0, 1.0, [60.0])
  expect solids(study, 180.0) == [one_percent / 8]
  expect solids(study, 270.0) == [one_percent / 64]
  expect solids(study, 314.0)[0] > 0
  expect solids(study, 315.0) == [0]
}

test "a measured table that's a little off 100 is scaled to it" {
  setting = Setting { name: "a", diameters_um: [1.0, 1e9], mass_percent: [49.5, 49.5] }
  expect solids(Study { ..one_size(1.0, 1.0, [1.0]), settings: [setting] }, 0.1)
    == [one_percent / 2]
}

test "given time, the stages dissolve all of each setting, a little in each" {
  found = stages(Study { ..example(), timetable: fixtures.open_bands([1e9]) })
  setting = each(0..3)
  expect found.sum(stage => stage.losses[setting]) == one_percent
  expect found.all(stage => stage.losses[setting] <= 50_000)
  expect found.size < 600
}

test "the stages stop soon after the last sampling time" {
  found = stages(one_size(240.0, 1.0, [60.0]))
  var minutes = 0.0
  for stage in found[..found.size - 1] { minutes += stage.sink_minutes }
  expect 60.0 <= minutes < 61.0
  expect found.last() == Stage { sink_minutes: F32.infinity(), losses: [0] }
}
