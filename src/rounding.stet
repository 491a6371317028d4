// Limits on how far rounding can take the plain version from the smooth model that it follows.
//
// Its roundings amount to running that model with a clock that's slightly wrong, and then
// misreading the mass slightly. Any change to the arithmetic in plain.stet has to be counted here.
import ./grains { dose, max_loss, one_percent }
import ./trials { Interval }

// One operation on F32s is wrong by at most this fraction of its result.
pub const ulp = 1.0 / 16_777_216.0

// These limits hold while the pace is at least this, so that no stage takes over 5% off it.
pub fn least_pace(interval: Interval) -> F64 {
  max(20.0 * interval.fall() * F64(max_loss) / F64(one_percent), 0.01)
}

// Subtracting a finished stage from the minutes left loses up to half of their last bit.
pub fn minutes_per_stage(interval: Interval) -> F64 {
  (_, exponent) = F64(interval.minutes).frexp()
  ulp.ldexp(exponent - 1)
}

// The rest of the clock's error, in the interval before the sample with this index. Working out how
// long a stage or part of one takes costs up to 12 ulps, and the Gauss rule one more. Each earlier
// sample that cut into the stage costs 2, and `mass` changes the pace by half an ulp for each.
pub fn other_minutes(interval: Interval, sample: Size) -> F64 {
  (13.5 + 2.5 * F64(sample)) * ulp * interval.minutes
}

// The error in the released mass, as a fraction of the dose. Each sample that cuts into a stage
// rounds it by under 3 billionths.
pub fn mass(sample: Size) -> F64 { 3.0 * F64(sample + 1) / F64(dose) }

// What a sample withdraws is rounded down to a whole billionth.
pub const withdrawal = 1.0 / F64(dose)
