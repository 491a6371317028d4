// How grains shrink, worked out once for each milling setting so that no blend has to track any.
//
// By Noyes-Whitney, a grain of radius r shrinks at
//
//     dr/dt = -diffusion * solubility / (density * min(r, max_layer)) * pace
//
// where pace = 1 - concentration / solubility. All the grains in a vessel feel the same pace, so
// they pass through the same sizes as they would in endless fresh liquid (a "sink"), only later.
// This module cuts that history into stages, in each of which every setting dissolves at a steady
// rate. What's left to simulate for a blend is how quickly it gets through them.
import ./studies { Setting, Study }

// Masses are whole billionths of the dose, so that moving them around loses nothing.
pub const one_percent = 10_000_000
pub const hundredth = one_percent / 100
pub const dose = 100 * one_percent

pub type Mass = Int where 0 <= it <= dose

// The mass that one percent of the dose loses in a stage.
pub type Loss = Int where 0 <= it <= max_loss

// `losses` has an item for each setting.
pub data Stage { sink_minutes: F32, losses: List<Loss> } where sink_minutes >= 0.0

// These trade accuracy for speed. In one stage, no setting loses more than 0.5% of its starting
// mass, or is more than 0.002% off a straight line halfway through.
pub const max_loss = one_percent / 200
const max_bend = one_percent / 50_000

// What a stage's length is multiplied by each time that it proves too long.
const shortening = 0.85

// The pace is never above 1, so stages are needed only up to the last sampling time. They end with
// one that lasts forever and dissolves nothing.
pub fn stages(study: Study) -> List<Stage> {
  horizon: F64 = study.timetable[study.timetable.size - 1].minute
  var found = List<Stage>(), start = 0.0, length = horizon, before = solids(study, 0.0)
  while start < horizon and before.any(solid => solid > 0) {
    after = solids(study, start + length)
    if is_steady(before, solids(study, start + length / 2.0), after) {
      losses = List.filled_by(before.size, i => Loss(before[i] - after[i]))
      found.push(Stage { sink_minutes: F32(length), losses })
      before = after
      start += length
      length /= shortening
    } else {
      length *= shortening
    }
  }

  found.push(Stage { sink_minutes: F32.infinity(), losses: List.filled(before.size, Loss(0)) })
  found
}

fn is_steady(before: [Int], halfway: [Int], after: [Int]) -> Bool {
  every i in 0..before.size {
    before[i] - after[i] <= max_loss and (before[i] + after[i]) / 2 - halfway[i] <= max_bend
  }
}

// Returns what's left of one percent of the dose after this long in a sink, for each setting.
fn solids(study: Study, sink_minutes: F64) -> List<Int> {
  diffusion_um2_per_minute = study.diffusion_cm2_per_s * 1e8 * 60.0
  density_mg_per_ml = study.density_g_per_ml * 1000.0
  wear = diffusion_um2_per_minute * study.solubility_mg_per_ml / density_mg_per_ml * sink_minutes
  study.settings.map(setting => {
    solid = fraction_left(setting, study.max_layer_um, wear) * F64(one_percent)
    solid.round().to_int() else panic("a fraction is finite")
  })
}

fn fraction_left(setting: Setting, max_layer: F64, wear: F64) -> F64 {
  var percent_left = 0.0
  for i, diameter in setting.diameters_um {
    radius = diameter / 2.0
    percent_left += setting.mass_percent[i] * (worn(radius, max_layer, wear) / radius).powi(3)
  }

  percent_left / setting.mass_percent.sum()
}

// Returns the radius that a grain shrinks to. Its reserve is the integral of its layer's thickness
// over its radius, in square micrometers, and every grain's reserve wears away at the same rate.
fn worn(radius: F64, max_layer: F64, wear: F64) -> F64 {
  layer = min(radius, max_layer)
  reserve = layer * (radius - layer / 2.0) - wear
  if reserve <= 0.0 { return 0.0 }
  if reserve <= max_layer * max_layer / 2.0 { return (2.0 * reserve).sqrt() }
  reserve / max_layer + max_layer / 2.0
}
