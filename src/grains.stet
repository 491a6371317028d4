// How grains shrink, worked out once for each milling setting so that no blend has to track any.
//
// By Noyes-Whitney, a grain of radius r shrinks at
//
//     dr/dt = -diffusion * solubility / (density * min(r, max_layer)) * pace
//
// where pace = 1 - concentration / solubility. All the grains in a vessel feel the same pace, so
// they pass through the same sizes as they would in endless fresh liquid (a "sink"), only later.
// This module cuts that history into stages, in each of which every setting dissolves at a steady
// rate. What's left to simulate for a blend is how quickly it gets through them.
import cpu/simd512
import ./studies { Study }

// Masses are whole billionths of the dose, so that moving them around loses nothing.
pub const one_percent = 10_000_000
pub const hundredth = one_percent / 100
pub const dose = 100 * one_percent

pub type Mass = Int where 0 <= it <= dose

// The mass that one percent of the dose loses in a stage.
pub type Loss = Int where 0 <= it <= max_loss

// `losses` has an item for each setting.
pub data Stage { sink_minutes: F32, losses: List<Loss> } where sink_minutes >= 0.0

// These trade accuracy for speed. In one stage, no setting loses more than 0.5% of its starting
// mass, or is more than 0.002% off a straight line halfway through.
pub const max_loss = one_percent / 200
const max_bend = one_percent / 50_000

// What a stage's length is multiplied by each time that it proves too long.
const shortening = 0.85

// The pace is never above 1, so stages are needed only up to the last sampling time. They end with
// one that lasts forever and dissolves nothing.
pub fn stages(study: Study) -> List<Stage> {
  powders = Powders.of(study)
  most_lost = loss_limit(study)
  horizon: F64 = study.timetable[study.timetable.size - 1].minute
  var found = List<Stage>(), start = 0.0, length = horizon, before = powders.solids(0.0)
  while start < horizon and before.any(solid => solid > 0) {
    after = powders.solids(start + length)
    is_gentle = every i in 0..before.size { before[i] - after[i] <= most_lost }
    if is_gentle and is_straight(before, powders.solids(start + length / 2.0), after) {
      losses = List.filled_by(before.size, i => Loss(before[i] - after[i]))
      found.push(Stage { sink_minutes: F32(length), losses })
      before = after
      start += length
      length /= shortening
    } else {
      length *= shortening
    }
  }

  found.push(Stage { sink_minutes: F32.infinity(), losses: List.filled(before.size, Loss(0)) })
  found
}

// Near saturation, the rule that times a stage can dissolve up to a twentieth of it too soon. A
// sample that's replaced takes its part of that excess away for good, so the error builds up with
// each vesselful, until there's been enough liquid for the whole dose. Past one vesselful, the
// stages are made smaller to match.
fn loss_limit(study: Study) -> Loss {
  sampled_ml = F64(study.timetable.size) * study.sample_ml
  replaced_ml = if study.replace_samples { sampled_ml } else { 0.0 }
  vesselfuls = min(replaced_ml, study.dose_mg / study.solubility_mg_per_ml) / study.vessel_ml
  limit = F64(max_loss) / max(vesselfuls, 1.0)
  Loss(limit.ceil().to_int() else panic("a limit is finite"))
}

fn is_straight(before: [Int], halfway: [Int], after: [Int]) -> Bool {
  every i in 0..before.size { (before[i] + after[i]) / 2 - halfway[i] <= max_bend }
}

// A study's settings, in order. A sizer measures all of them in the same classes, so neighbors that
// have the same diameters share a table, and each size is shrunk just once.
type Powders { wear_per_minute: F64, max_layer: F64, tables: List<SizeTable> }

const columns = 8
const sizes_at_once = 8

// `percents` has a row for each radius, with a column for each setting. Both are padded with sizes
// that have no mass.
type SizeTable { radii: List<F64>, percents: List<[F64; columns]>, totals: List<F64> }

fn Powders.of(study: Study) -> Powders {
  var tables = List<SizeTable>()
  for i, setting in study.settings {
    fits = i > 0 and setting.diameters_um == study.settings[i - 1].diameters_um
    if not fits or tables[tables.size - 1].totals.size == columns {
      var radii = setting.diameters_um.map(diameter => diameter / 2.0)
      radii.grow_to(radii.size.round_up(sizes_at_once), 1.0)
      tables.push(SizeTable {
        percents: List.filled(radii.size, [0.0; columns]),
        radii,
        totals: [],
      })
    }

    edit sizes = tables[tables.size - 1]
    for row, percent in setting.mass_percent { sizes.percents[row][sizes.totals.size] = percent }
    sizes.totals.push(setting.mass_percent.sum())
  }

  diffusion_um2_per_minute = study.diffusion_cm2_per_s * 1e8 * 60.0
  density_mg_per_ml = study.density_g_per_ml * 1000.0
  wear_per_minute = diffusion_um2_per_minute * study.solubility_mg_per_ml / density_mg_per_ml
  Powders { wear_per_minute, max_layer: study.max_layer_um, tables }
}

// Returns what's left of one percent of the dose after this long in a sink, for each setting.
simd fn Powders.solids(self, sink_minutes: F64) -> List<Int> {
  simd512.enable()

  wear = @wear_per_minute * sink_minutes
  var found = List<Int>()
  for sizes in @tables {
    var percent_left = [0.0; columns]
    for at in 0..sizes.radii.size by sizes_at_once {
      radii = sizes.radii[at..at + sizes_at_once]
      var reserves = [0.0; sizes_at_once], left = [0.0; sizes_at_once], remaining = 0
      for k in 0..sizes_at_once {
        reserves[k] = reserve_of(radii[k], @max_layer) - wear
        remaining |= Int(reserves[k] > 0.0)
      }

      if remaining == 0 { continue }
      for k in 0..sizes_at_once {
        left[k] = (radius_with(reserves[k], @max_layer) / radii[k]).powi(3)
      }

      for row, percents in sizes.percents[at..at + sizes_at_once] {
        for k in 0..columns { percent_left[k] += percents[k] * left[row] }
      }
    }

    for k, total in sizes.totals {
      solid = percent_left[k] / total * F64(one_percent)
      found.push(solid.round().to_int() else panic("a fraction is finite"))
    }
  }

  found
}

// A grain's reserve is the integral of its layer's thickness over its radius, in square
// micrometers. Every grain's reserve wears away at the same rate.
inline fn reserve_of(radius: F64, max_layer: F64) -> F64 {
  layer = if radius < max_layer { radius } else { max_layer }
  layer * (radius - layer / 2.0)
}

// Returns the radius of a grain that has this reserve.
inline fn radius_with(reserve: F64, max_layer: F64) -> F64 {
  small = if reserve <= 0.0 { 0.0 } else { (2.0 * reserve).sqrt() }
  if reserve <= max_layer * max_layer / 2.0 { small } else { reserve / max_layer + max_layer / 2.0 }
}
