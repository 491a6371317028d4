// A check on the method itself. This model follows every size of grain through thousands of short
// steps of time, in milligrams, centimeters and seconds, and calls nothing of the program's.
import random
import ./blends { Blend, Share }
import ./fixtures { grid_of }
import ./plain
import ./studies { Amount, Setting, Study }
import ./trials { Trial }

data Grains { first_radius: F64, first_mg: F64, mg: F64 }
data Beaker { solids: List<Grains>, ml: F64, dissolved_mg: F64 = 0.0, withdrawn_mg: F64 = 0.0 }

// Noyes-Whitney's diffusion * area / layer, in milliliters a second.
fn conductance(study: Study, grains: Grains) -> F64 {
  if grains.mg == 0.0 { return 0.0 }
  radius = grains.first_radius * (grains.mg / grains.first_mg).cbrt()
  area = 3.0 * grains.mg / (1000.0 * study.density_g_per_ml * radius)
  study.diffusion_cm2_per_s * area / min(radius, study.max_layer_um / 1e4)
}

// Returns `start` after it has dissolved for a while at the rates of `rates`.
fn stepped(study: Study, start: Beaker, rates: Beaker, seconds: F64) -> Beaker {
  shortfall = study.solubility_mg_per_ml - rates.dissolved_mg / rates.ml
  var beaker = start
  for i, grains in rates.solids {
    mg = min(conductance(study, grains) * shortfall * seconds, start.solids[i].mg)

    // Grains that are gone halfway through the step have no rate there.
    lost = if grains.mg == 0.0 { start.solids[i].mg } else { mg }
    beaker.solids[i].mg -= lost
    beaker.dissolved_mg += lost
  }

  beaker
}

// A step uses at most 2% of the room in the liquid, and 0.1% of the dose.
fn stir(study: Study, edit beaker: Beaker, seconds: F64) {
  var left = seconds
  while left > 0.0 {
    shortfall = study.solubility_mg_per_ml - beaker.dissolved_mg / beaker.ml
    total = beaker.solids.sum(grains => conductance(study, grains))
    if total == 0.0 or shortfall * beaker.ml < 1e-7 * study.dose_mg { return }
    longest = min(0.02 * beaker.ml, 0.001 * study.dose_mg / shortfall) / total
    step = min(min(longest, seconds / 100.0), left)
    beaker = stepped(study, beaker, stepped(study, beaker, beaker, step / 2.0), step)
    left -= step
  }
}

fn dosed(study: Study, shares: [Share]) -> Beaker {
  var beaker = Beaker { solids: [], ml: study.vessel_ml }
  for i, setting in study.settings {
    for j, diameter in setting.diameters_um {
      mg = study.dose_mg * F64(shares[i]) / 100.0 * setting.mass_percent[j] / 100.0
      beaker.solids.push(Grains { first_radius: diameter / 2e4, first_mg: mg, mg })
    }
  }

  beaker
}

fn textbook_curve(study: Study, shares: [Share]) -> List<Beaker> {
  var beaker = dosed(study, shares), curve = List<Beaker>(), minute = 0.0
  for sampling in study.timetable {
    stir(study, edit beaker, 60.0 * (sampling.minute - minute))
    minute = sampling.minute
    curve.push(beaker)
    sample_mg = study.sample_ml * beaker.dissolved_mg / beaker.ml
    beaker.dissolved_mg -= sample_mg
    beaker.withdrawn_mg += sample_mg
    if not study.replace_samples { beaker.ml -= study.sample_ml }
  }

  curve
}

fn expect_close(study: Study, blend: Blend) {
  ledgers = plain.curve(Trial.new(study), blend)
  unit_mg = study.dose_mg / 1e9
  tolerance = 0.0005 * study.dose_mg
  for i, beaker in textbook_curve(study, blend.shares) {
    solid_mg = beaker.solids.sum(grains => grains.mg)
    expect solid_mg.is_near(F64(ledgers[i].solid) * unit_mg, tolerance)
    expect beaker.dissolved_mg.is_near(F64(ledgers[i].dissolved) * unit_mg, tolerance)
    expect beaker.withdrawn_mg.is_near(F64(ledgers[i].withdrawn) * unit_mg, tolerance)
  }
}

test "curves are within 0.05% of the dose of a grain-by-grain model" (seed: u32) {
  var rng = random.new(seed)
  study = fixtures.any_study(edit rng)
  grid = grid_of(study.settings.size, 1)
  expect_close(study, grid.blend(rng.below(grid.size)))
}

test "curves match the grain-by-grain model however much nearly saturated liquid is replaced" (
  seed: u32,
) {
  var rng = random.new(seed)
  var study = Study { ..fixtures.any_study(edit rng), replace_samples: true }
  study.sample_ml = 0.999 * rng.float() * study.vessel_ml
  study.dose_mg = study.vessel_ml * study.solubility_mg_per_ml * F64(1000).pow(rng.float())
  grid = grid_of(study.settings.size, 1)
  blend = grid.blend(rng.below(grid.size))

  // Between two samples, the liquid gets anything from barely started to within 0.1% of saturated.
  ml_per_minute = 60.0 * dosed(study, blend.shares).solids.sum(grains => conductance(study, grains))
  spacing = (0.1 + 7.0 * rng.float()) * study.vessel_ml / ml_per_minute
  minutes = List.filled_by(1 + rng.below(40), i => Amount(spacing * F64(i + 1)))
  expect_close(Study { ..study, timetable: fixtures.open_bands(minutes) }, blend)
}

test "errors don't build up over a long timetable" {
  // One dose dissolves completely, and the other keeps the vessel close to saturated.
  study = Study {
    ..fixtures.example(),
    dose_mg: each(200.0, 3000.0),
    sample_ml: each(0.0, 5.0),
    timetable: fixtures.open_bands(List.filled_by(720, i => Amount(F64(i + 1)))),
  }

  expect_close(study, Blend.of([25, 30, 45]) else panic("that's 100"))
}

test "errors don't build up when each sample replaces most of a nearly saturated vessel" {
  study = Study {
    dose_mg: 200.0,
    solubility_mg_per_ml: 0.001,
    vessel_ml: 900.0,
    sample_ml: 800.0,
    settings: [Setting { name: "only", diameters_um: [50.0], mass_percent: [100.0] }],
    timetable: fixtures.open_bands(List.filled_by(24, i => Amount(120.0 * F64(i + 1)))),
  }

  expect_close(study, Blend.unmixed(1, 0))
}
