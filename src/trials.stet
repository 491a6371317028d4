// A study, turned into the numbers that simulating any of its blends needs.
import ./grains { Mass, Stage, dose, one_percent }
import ./studies { Amount, Percent, Study }

// Limits on the mass that's been released. Both are inside the band.
pub data Band { low: Mass, reference: Mass, high: Mass }

pub type Place = below | inside | above

pub fn Band.place(self, released: Mass) -> Place {
  if released < @low { :below } else if released > @high { :above } else { :inside }
}

// Returns the part of the band that's within `gap` of the reference.
pub fn Band.within(self, gap: Mass) -> Band {
  Band {
    low: max(@low, @reference - gap),
    reference: @reference,
    high: min(@high, @reference + gap),
  }
}

// The time from one sample, or the start, to the next sample.
pub data Interval {
  minutes: F32,
  capacity: Mass,         // The most of the dose that the liquid can hold.
  pace_at_capacity: F32,  // Next to 0, unless the liquid could hold more than the dose.
  pace_per_mass: F32,     // What each unit of unused capacity adds to the pace.
  sampled: F64,           // The fraction of the liquid that the sample takes.
  band: Band,
}
  where 0.0 <= minutes <= 1e9,
    0.0 <= pace_at_capacity <= 1.0,
    0.0 < pace_per_mass < F32.infinity(),
    0.999999 <= pace_at_capacity + pace_per_mass * F32(capacity) <= 1.000001,
    capacity == dose or pace_at_capacity <= 1.001 * pace_per_mass,
    0.0 <= sampled <= 1.0 + 1e-9  // Rounding can make a last sample a hair more than what's left.

// The pace, with no rounding, when this fraction of the dose is dissolved.
pub fn Interval.pace(self, dissolved: F64) -> F64 {
  @pace_at_capacity + F64(@pace_per_mass) * (F64(@capacity) - dissolved * F64(dose))
}

// What dissolving the whole dose would take off the pace.
pub fn Interval.fall(self) -> F64 { F64(@pace_per_mass) * F64(dose) }

pub data Trial { stages: List<Stage>, intervals: List<Interval> }
  where stages.size > 0,
    intervals.size > 0,
    every stage in stages { stage.losses.size == stages[0].losses.size },
    never_ends(stages),
    every i in 1..intervals.size { can_follow(intervals[i - 1], intervals[i]) }

fn never_ends(stages: [Stage]) -> Bool {
  stages.last() is some(last) and last.sink_minutes == F32.infinity() and last.losses.sum() == 0
}

// A sample takes at most half of the liquid for good, unless it's the last, and the liquid never
// loses more than the sample. So no sample slows the grains, which the sketches' limits rely on.
fn can_follow(before: Interval, after: Interval) -> Bool {
  shrinking = F64(before.pace_per_mass) / F64(after.pace_per_mass)
  max(0.5, 1.0 - before.sampled) - 1e-6 <= shrinking <= 1.0
}

pub fn Trial.bands(self) -> List<Band> { @intervals.map(interval => interval.band) }

pub fn Trial.settings(self) -> Size { @stages[0].losses.size }

// A blend that stayed inside every band: its number in the grid, the furthest that it got from the
// reference, and the sum of its squared distances from it. Ten of those could overflow an Int.
pub data Pass { number: Size, gap: Mass, squares: i128 }

pub fn Trial.new(study: Study) -> Trial {
  // The bands are exactly the study's. A hundredth of a percent is 100,000 billionths.
  claim result.intervals.size == study.timetable.size
  claim every i, sampling in study.timetable {
    result.intervals[i].band.low == sampling.low.units * 100_000
      and result.intervals[i].band.reference == sampling.reference.units * 100_000
      and result.intervals[i].band.high == sampling.high.units * 100_000
  }

  claim every i, interval in result.intervals {
    is_capacity(interval.capacity, study.dose_mg, study.solubility_mg_per_ml, liquid_ml(study, i))
  }

  Trial {
    stages: grains.stages(study),
    intervals: List.filled_by(study.timetable.size, i => interval_before(study, i)),
  }
}

// The liquid that's left once `taken` samples have been withdrawn.
spec fn liquid_ml(study: Study, taken: Int) -> F64 {
  if study.replace_samples {
    study.vessel_ml
  } else {
    study.vessel_ml - F64(taken) * study.sample_ml
  }
}

// Whether the liquid can hold this much of the dose, and not a billionth more. The factors allow
// for the rounding of floats.
spec fn is_capacity(mass: Mass, dose_mg: F64, solubility_mg_per_ml: F64, ml: F64) -> Bool {
  soluble_mg = solubility_mg_per_ml * ml
  F64(mass) / 1e9 * dose_mg <= soluble_mg * (1.0 + 1e-12)
    and (mass == dose or F64(mass + 1) / 1e9 * dose_mg >= soluble_mg * (1.0 - 1e-12))
}

fn interval_before(study: Study, sample: Size) -> Interval {
  sampling = study.timetable[sample]
  start: F64 = if sample == 0 { 0.0 } else { study.timetable[sample - 1].minute }
  volume = study.volume_ml(sample)
  saturating = saturating_mass(study.dose_mg, study.solubility_mg_per_ml, volume)
  capacity = capacity_of(study.dose_mg, study.solubility_mg_per_ml, volume)
  Interval {
    minutes: F32(sampling.minute - start),
    capacity,
    pace_at_capacity: F32(1.0 - F64(capacity) / saturating),
    pace_per_mass: F32(1.0 / saturating),
    sampled: study.sample_ml / volume,
    band: Band {
      low: mass_of(sampling.low),
      reference: mass_of(sampling.reference),
      high: mass_of(sampling.high),
    },
  }
}

// In billionths of the dose, though it may be more than the dose.
fn saturating_mass(dose_mg: Amount, solubility_mg_per_ml: Amount, ml: F64) -> F64 {
  solubility_mg_per_ml * ml / dose_mg * F64(dose)
}

fn capacity_of(dose_mg: Amount, solubility_mg_per_ml: Amount, ml: F64) -> Mass {
  // The samples leave some of a vessel of at least 1e-9, and so at least its last bit.
  require 1e-26 <= ml <= 1e9
  claim is_capacity(result, dose_mg, solubility_mg_per_ml, ml)

  saturating = saturating_mass(dose_mg, solubility_mg_per_ml, ml)
  Mass(min(saturating, F64(dose)).floor().to_int() else panic("a capacity is finite"))
}

fn mass_of(percent: Percent) -> Mass { percent.units * (one_percent / 100) }
