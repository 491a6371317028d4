// A quick estimate of each lane's curve, with a limit on how far it is from the plain version's.
//
// A sketch follows the same smooth model as the plain version, but leaps over most of the stages.
// The two differ as if one's clock had drifted from the other's, by the plain version's rounding,
// the sketch's own, and the errors of the leaps. Each lane adds those up as it goes. That usually
// leaves no doubt about a blend, and when it doesn't, the blend is simulated in full. The limits
// were worked out by hand, so each of those simulations is also used to check one.
//
// Every mass is at most the dose, so the wrapping operators never wrap in a lane that's alive.
import masks { bitmask_x32 }
import cpu/simd512
import ./batches { Batch, Floats, Ints, LaneSet, Position, has, mix, width }
import ./floats { larger, smaller }
import ./grains { Mass, dose, hundredth, max_loss }
import ./lanes { Simulator }
import ./leaps { Leaps }
import ./rounding
import ./shortlists { Shortlist }
import ./trials { Band, Interval, Pass, Trial }

// What has to be the same as in the plain version: just which blends pass, or also their released
// masses and gaps, either rounded to hundredths of a percent or exactly.
pub type Accuracy = verdicts | hundredths | exact

// `table` has each stage's sink minutes, and then the weights that `mix` its losses. Those losses
// are whole numbers, and every sum of them is below 2^24. So they're exact as floats.
pub type Sketcher {
  pub readonly simulator: Simulator,
  table: List<F32>,
  leaps: Leaps,
  legs: List<Leg>,
}

// An interval, and its limits from the rounding module. Masses are in billionths.
type Leg {
  interval: Interval,
  least_pace: F32,
  minutes_per_stage: F32,
  other_minutes: F32,
  mass_error: F32,
}

pub fn Sketcher.new(trial: Trial) -> Sketcher {
  legs = List.filled_by(trial.intervals.size, sample => {
    interval = trial.intervals[sample]
    Leg {
      interval,
      least_pace: F32(rounding.least_pace(interval)),
      minutes_per_stage: F32(rounding.minutes_per_stage(interval)),
      other_minutes: F32(rounding.other_minutes(interval, sample)),
      mass_error: F32(rounding.mass(sample) * F64(dose)),
    }
  })

  var table = List<F32>()
  for stage in trial.stages {
    table.push(stage.sink_minutes)
    table.extend(batches.weights(stage.losses.map(loss => F64(loss))))
  }

  Sketcher { simulator: Simulator.new(trial), table, leaps: Leaps.new(trial), legs }
}

// Returns the part of each of its bands that's within `gap` of the reference.
pub fn Sketcher.bands_within(self, gap: Mass) -> List<Band> {
  @simulator.intervals.map(interval => interval.band.within(gap))
}

// Returns the same trial with other bands.
pub fn Sketcher.judging(self, bands: [Band]) -> Sketcher {
  var other = Sketcher { ..self, simulator: @simulator.judging(bands) }
  for i, band in bands { other.legs[i].interval.band = band }
  other
}

// Returns the listed blends that pass, in order. `number` says what to call a lane's blend.
pub fn Sketcher.passes(self, list: Shortlist, number: fn(Batch, Size) -> Size) -> List<Pass> {
  var found = List<Pass>()
  found.reserve(list.size)
  @each_batch(list, :exact, batch => {
    batch.add_passes(edit found, @simulator.intervals, lane => number(batch, lane))
  })

  found
}

// The doubtful lanes of this many batches are simulated together, so that few lanes are spare.
const group_size = 64

// A lane of a batch in a group, whose first `samples` results have to be worked out in full. Its
// sketch of the last of them should be within `error`.
type Doubt { batch: u8, lane: u8, samples: i32, error: i32 }

// The error of a lane whose sketch was given up.
const no_limit = i32.max_value()

// The doubts about each lane of a batch. One that's settled has no samples.
type Unsettled { samples: Ints = [0; width], errors: Ints = [0; width] }

// Hands over the listed blends in order, with results that are as accurate as asked.
pub fn Sketcher.each_batch(self, list: Shortlist, accuracy: Accuracy, visit: fn(Batch)) {
  blank = Batch.new(list.grid.settings, @legs.size)
  var group = List.filled(min(group_size, list.size.ceil_div(width)), blank), spare = blank
  var at = Position.start(), doubts = List<Doubt>()
  loop {
    var size = 0
    doubts.clear()
    while size < group.size and group[size].load(list, edit at) {
      unsettled = @sketch(edit group[size], accuracy)
      var lanes = u64(bitmask_x32(k => unsettled.samples[k] > 0))
      while lanes != 0 {
        k = masks.first_set_bit(lanes)
        (samples, error) = (unsettled.samples[k], unsettled.errors[k])
        doubts.push(Doubt { batch: u8(size), lane: u8(k), samples, error })
        lanes = masks.clear_first_set_bit(lanes)
      }

      size += 1
    }

    if size == 0 { return }

    // Most doubts are about the early samples, so most simulations can stop early.
    doubts.sort_by_int(doubt => doubt.samples)
    for some_doubts in doubts.chunks(width) { @settle(some_doubts, edit group, edit spare) }
    for edit batch in group[..size] {
      if accuracy is not :verdicts { batch.measure_gaps(@simulator.intervals) }
      visit(batch)
    }
  }
}

// The last of `doubts` has the most samples.
fn Sketcher.settle(self, doubts: [Doubt], edit group: [Batch], edit spare: Batch) {
  for k, doubt in doubts {
    for setting, row in group[doubt.batch].shares { spare.shares[setting][k] = row[doubt.lane] }
  }

  samples = doubts[doubts.size - 1].samples
  spare.passing = u32((u64(1) << doubts.size) - 1)
  @simulator.simulate(edit spare, samples)
  for k, doubt in doubts {
    edit batch = group[doubt.batch]
    @check_limit(doubt, batch, spare, k)
    for i, row in spare.released[..samples] { batch.released[i][doubt.lane] = row[k] }
    if not has(spare.passing, k) { batch.passing &= ~(u32(1) << doubt.lane) }
  }
}

inline fn Sketcher.check_limit(self, doubt: Doubt, sketched: Batch, simulated: Batch, lane: Size) {
  last = doubt.samples - 1
  miss = Int(sketched.released[last][doubt.lane]) - simulated.released[last][lane]
  if doubt.error == no_limit or miss.abs() <= doubt.error { return }

  // The simulation didn't get that far if the blend had already left a band.
  for i, leg in @legs[..last] {
    if leg.interval.band.place(simulated.released[i][lane]) is not :inside { return }
  }

  panic("a sketch is further off than its limit allows")
}

const ulp = F32(rounding.ulp)

// A lane is given up if its mass is less certain than this, so that the pace is known to a
// thousandth. `headroom` covers that, and the rounding of the limits themselves.
const most_error: F32 = 100_000.0
const headroom: F32 = 1.003

// A vessel in each lane. All of them are reckoned from the start of the same leap, which each
// reaches `minutes` before its next sample.
type Vessels {
  leap: Size = 0,
  minutes: Floats = [0.0; width],
  withdrawn: Ints = [0; width],
  stage: Floats = [0.0; width],  // At the last sample.

  // Limits on the differences from the plain version.
  drift: Floats = [0.0; width],  // In minutes.
  withdrawn_error: Floats = [0.0; width],
}

// Where each lane is at a sample, counting from the start of the leap.
type Stop {
  minutes: Floats,  // Since the start of its own stage.
  sink_before: Floats = [0.0; width],
  mass_before: Floats = [0.0; width],
  stages_before: Floats = [0.0; width],
  sink_minutes: Floats = [0.0; width],  // Of its own stage.
  mass: Floats = [0.0; width],
}

// Fills in what a batch releases, and leaves passing the lanes that may pass. Returns how many of
// each lane's samples it takes to include all those whose results may not be accurate enough.
simd fn Sketcher.sketch(self, edit batch: Batch, accuracy: Accuracy) -> Unsettled {
  simd512.enable()

  mixed = batch.shares[..batch.shares.size - 1]
  var vessels = Vessels {}, alive = batch.passing, unsettled = Unsettled {}
  for i, leg in @legs {
    if alive == 0 { break }
    reading = vessels.stir(alive, leg, @leaps, @table, mixed)
    batch.released[i] = reading.released
    alive &= reading.trusted

    (low, high) = (i32(leg.interval.band.low), i32(leg.interval.band.high))
    var least = [i32(0); width], most = [i32(0); width]
    for k in 0..width {
      least[k] = max(reading.released[k] -% reading.error[k], 0)
      most[k] = min(reading.released[k] +% reading.error[k], dose)
    }

    failed = alive & bitmask_x32(k => (most[k] < low) | (least[k] > high))
    alive &= ~failed
    batch.passing &= ~failed

    var doubtful = bitmask_x32(k => (least[k] < low) | (most[k] > high))
    if accuracy is :hundredths { doubtful |= near_a_half(least, most) }
    if accuracy is :exact { doubtful = alive }
    for k in 0..width {
      if has(doubtful, k) {
        (unsettled.samples[k], unsettled.errors[k]) = (i32(i + 1), reading.error[k])
      }
    }

    vessels.take_sample(reading, leg.interval, @legs[min(i + 1, @legs.size - 1)].interval)
  }

  for k in 0..width {
    if not has(alive, k) {
      unsettled.samples[k] = if has(batch.passing, k) { i32(@legs.size) } else { 0 }
      unsettled.errors[k] = no_limit
    }
  }

  unsettled
}

// Returns the lanes whose range has a mass that's halfway between two hundredths of a percent. In
// any other, every mass in the range is rounded alike. So is its distance from the reference, since
// a study's references are whole hundredths.
inline fn near_a_half(least: Ints, most: Ints) -> LaneSet {
  bitmask_x32(k => {
    rounded = (u32.wrap(most[k]) +% hundredth / 2) / hundredth
    u32.wrap(least[k]) +% hundredth / 2 <= rounded *% hundredth
  })
}

// What a lane has released at a sample, which is within `error` of the plain version's if the lane
// is `trusted`. The rest is about its way there from the start of its leap.
type Reading {
  trusted: LaneSet = 0,
  released: Ints = [0; width],
  error: Ints = [0; width],
  start_mass: Ints,
  start_pace: Floats,
  sink_minutes: Floats = [0.0; width],
  slowness: Floats = [0.0; width],   // 1 / the pace at the end of its stage.
  looseness: Floats = [0.0; width],  // The relative error of its clock.
}

// Takes the lanes that are alive to their next sample, by leaps and then by single stages.
inline fn Vessels.stir(
  edit self,
  alive: LaneSet,
  leg: Leg,
  leaps: Leaps,
  table: [F32],
  mixed: [Floats],
) -> Reading {
  require alive != 0

  interval = leg.interval
  fall = interval.pace_per_mass

  // `fresh` is the pace that a lane would have if it had released nothing, and `given` is all the
  // minutes that it has to spend.
  var fresh = [F32(0); width], given = [F32(0); width]
  for k in 0..width {
    fresh[k] = F32(i32(interval.capacity) +% @withdrawn[k]).mul_add(fall, interval.pace_at_capacity)
    @minutes[k] += interval.minutes
    given[k] = @minutes[k]
  }

  first_leap = @leap
  roughness = @leap_on(alive, fresh, leg, leaps, mixed)
  start_mass = mix_exactly(leaps.starts[@leap * (mixed.size + 1)..], mixed)
  var reading = Reading { start_mass, start_pace: fresh }
  for k in 0..width {
    reading.start_pace[k] = F32(start_mass[k]).mul_add(-fall, fresh[k])
  }

  first_stage = leaps.all[@leap].first_stage
  stop = step_on(
    alive,
    @minutes,
    reading.start_pace,
    leg,
    table[first_stage * (mixed.size + 2)..],
    mixed,
  )

  // Timing a leap takes six roundings, and each leap's subtraction one more. A `mix` has one for
  // each setting, and two for its weights.
  dose_fall = fall * F32(dose)
  leap_ulps = F32(@leap - first_leap + 6)
  mix_ulps = F32(mixed.size + 3) * dose_fall
  var margin = [F32(0); width], errors = [F32(0); width], last_pace = [F32(0); width]
  for k in 0..width {
    first_pace = stop.mass_before[k].mul_add(-fall, reading.start_pace[k])
    last_pace[k] = stop.mass[k].mul_add(-fall, first_pace)
    slowness = 1.0 / last_pace[k]
    drop = stop.mass[k] * fall * slowness
    pace = 0.5 * (first_pace + last_pace[k])

    // The stage goes faster at first, so more of it is done than its share of the time.
    per_minute = pace / stop.sink_minutes[k]
    timely = stop.minutes[k] * per_minute
    boost = (0.5 * drop).mul_add(1.0 - timely, 1.0)
    mass = (timely * boost).mul_add(stop.mass[k], stop.mass_before[k])
    reading.released[k] = start_mass[k] +% whole(mass)
    reading.sink_minutes[k] = (stop.minutes[k] * pace).mul_add(boost, stop.sink_before[k])
    reading.slowness[k] = slowness

    // How far a pace may be off, in ulps, and so a time that's worked out from it.
    pace_ulps = fresh[k].mul_add(4.0, mix_ulps) * slowness
    q = dose_fall * slowness
    stage = F32(first_stage) + stop.stages_before[k]
    @drift[k] += (stage - @stage[k]) * leg.minutes_per_stage
      + leg.other_minutes
      + given[k] * (ulp * (leap_ulps + pace_ulps) + fall * @withdrawn_error[k] * slowness)
      + roughness * q * q * larger(q * q, 1.0) * slowness
    @stage[k] = stage

    // These errors are only in this reading, since the next starts again from the leap. Taking a
    // stage at its halfway pace is wrong by a twelfth of its drop squared, and `boost` by a
    // quarter.
    most_drop = fall * F32(100 * max_loss) * slowness
    step_ulps = (stop.stages_before[k] + 4.0) * (2.0 + reading.start_pace[k] * slowness)
    reading.looseness[k] = ulp.mul_add(step_ulps, 0.09 * most_drop * most_drop)
    boost_error = 0.3 * drop * drop * stop.minutes[k]
    time_error = headroom * @minutes[k].mul_add(reading.looseness[k], @drift[k] + boost_error)

    // The limit only holds if the plain version is in the same stage. The 2 is for making the mass
    // and its limit whole.
    part = time_error * per_minute
    margin[k] = smaller(stop.minutes[k] - time_error, 1.0 - timely - part)
    errors[k] = part * stop.mass[k] * (1.0 + drop) + ulp * step_ulps * mass + leg.mass_error + 2.0
    reading.error[k] = whole(errors[k])
  }

  reading.trusted = bitmask_x32(
    k => (last_pace[k] >= leg.least_pace) & (margin[k] > 0.0) & (errors[k] < most_error)
  )
  reading
}

// Takes as many leaps as all the lanes have time for, and returns their total roughness.
inline fn Vessels.leap_on(
  edit self,
  alive: LaneSet,
  fresh: Floats,
  leg: Leg,
  leaps: Leaps,
  mixed: [Floats],
) -> F32 {
  fall = leg.interval.pace_per_mass
  var roughness: F32 = 0.0
  loop {
    leap = leaps.all[@leap]
    means = mix(leaps.means[@leap * (mixed.size + 1)..], mixed)
    spreads = mix(leaps.spreads[@leap * (mixed.size + 1)..], mixed)
    var paces = [F32(0); width], needed = [F32(0); width]
    for k in 0..width {
      (pace, spread) = (means[k].mul_add(-fall, fresh[k]), spreads[k] * fall)
      paces[k] = pace
      needed[k] = leap.sink_minutes * pace / spread.mul_add(-spread, pace * pace)
    }

    able = bitmask_x32(k => (paces[k] >= leg.least_pace) & (needed[k] < @minutes[k]))
    if alive & ~able != 0 { return roughness }
    for k in 0..width { @minutes[k] -= needed[k] }
    roughness += leap.roughness
    @leap += 1
  }
}

// Takes single stages from the start of `table`, each at the pace that it has halfway.
inline fn step_on(
  alive: LaneSet,
  minutes: Floats,
  start_pace: Floats,
  leg: Leg,
  table: [F32],
  mixed: [Floats],
) -> Stop {
  fall = leg.interval.pace_per_mass
  var stop = Stop { minutes }, paces = copy start_pace, going = alive, rest = table
  while going != 0 {
    (sink_minutes, masses) = (rest[0], mix(rest[1..], mixed))
    rest = rest[mixed.size + 2..]
    var needed = [F32(0); width]
    for k in 0..width {
      needed[k] = sink_minutes / masses[k].mul_add(-0.5 * fall, paces[k])
      paces[k] = masses[k].mul_add(-fall, paces[k])
      if has(going, k) {
        (stop.sink_minutes[k], stop.mass[k]) = (sink_minutes, masses[k])
      }
    }

    going &= bitmask_x32(k => (paces[k] >= leg.least_pace) & (needed[k] < stop.minutes[k]))
    for k in 0..width {
      if has(going, k) {
        stop.minutes[k] -= needed[k]
        stop.sink_before[k] += sink_minutes
        stop.mass_before[k] += masses[k]
        stop.stages_before[k] += 1.0
      }
    }
  }

  stop
}

// Withdraws a sample. That changes the pace, so each lane's way from the start of the leap is timed
// again, as if the sample had been taken before it. That needs only its mean pace on the way.
inline fn Vessels.take_sample(edit self, reading: Reading, interval: Interval, next: Interval) {
  steeper = next.pace_per_mass / interval.pace_per_mass
  for k in 0..width {
    mass = F32(reading.released[k] -% @withdrawn[k]) * F32(interval.sampled)
    @withdrawn[k] +%= whole(mass)
    @withdrawn_error[k] += F32(interval.sampled) * F32(reading.error[k]) + 4.0 * ulp * mass + 2.0

    room = i32(next.capacity) +% @withdrawn[k] -% reading.start_mass[k]
    start_pace = F32(room).mul_add(next.pace_per_mass, next.pace_at_capacity)
    mean_pace = reading.sink_minutes[k] / @minutes[k]
    offset = start_pace - steeper * reading.start_pace[k]

    // The new pace is `offset + steeper * pace`, and is never slower at the sample. If the offset
    // were 0, neither the mean nor its error would matter.
    fallen = reading.start_pace[k].mul_add(reading.slowness[k], -1.0)
    sway = offset.abs() * reading.slowness[k] * fallen.mul_add(fallen, 2.0 * reading.looseness[k])
    error = @minutes[k] * (sway + ulp * 16.0 * start_pace * reading.slowness[k])
    @drift[k] = headroom * (@drift[k] + error)
    @minutes[k] = reading.sink_minutes[k] / steeper.mul_add(mean_pace, offset)
  }
}

inline fn mix_exactly(weights: [i32], mixed: [Floats]) -> Ints {
  var total = [weights[0]; width]
  for setting, shares in mixed {
    extra = weights[setting + 1]
    for k in 0..width { total[k] +%= whole(shares[k]) *% extra }
  }

  total
}

inline fn whole(mass: F32) -> i32 { i32(mass.to_int_clamped(0, 1 << 30)) }
