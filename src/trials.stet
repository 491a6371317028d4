// A study, turned into the numbers that simulating any of its blends needs.
import ./grains { Mass, Stage, dose, one_percent }
import ./studies { Percent, Study }

// Limits on the mass that's been released. Both are inside the band.
pub data Band { low: Mass, reference: Mass, high: Mass }

// The time from one sample, or the start, to the next sample.
pub data Interval {
  minutes: F32,
  capacity: Mass,         // The most of the dose that the liquid can hold.
  pace_at_capacity: F32,  // Next to 0, unless the liquid could hold more than the dose.
  pace_per_mass: F32,     // What each unit of unused capacity adds to the pace.
  sampled: F64,           // The fraction of the liquid that the sample takes.
  band: Band,
}

pub data Trial { stages: List<Stage>, intervals: List<Interval> }

pub fn Trial.new(study: Study) -> Trial {
  Trial {
    stages: grains.stages(study),
    intervals: List.filled_by(study.timetable.size, i => interval_before(study, i)),
  }
}

fn interval_before(study: Study, sample: Size) -> Interval {
  sampling = study.timetable[sample]
  start: F64 = if sample == 0 { 0.0 } else { study.timetable[sample - 1].minute }
  volume = study.volume_ml(sample)
  saturating = study.solubility_mg_per_ml * volume / study.dose_mg * F64(dose)
  capacity = min(saturating, F64(dose)).floor()
  Interval {
    minutes: F32(sampling.minute - start),
    capacity: Mass(capacity.to_int() else panic("a capacity is finite")),
    pace_at_capacity: F32(1.0 - capacity / saturating),
    pace_per_mass: F32(1.0 / saturating),
    sampled: study.sample_ml / volume,
    band: Band {
      low: mass_of(sampling.low),
      reference: mass_of(sampling.reference),
      high: mass_of(sampling.high),
    },
  }
}

fn mass_of(percent: Percent) -> Mass { percent.units * (one_percent / 100) }
