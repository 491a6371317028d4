// The fast version, which simulates a batch of blends side by side, one in each SIMD lane.
//
// Each lane does the plain version's arithmetic in the plain version's order, so the two agree to
// the last bit, even about a blend on the edge of a band. Change them together. plain.stet explains
// the formulas.
//
// Every mass is at most the dose, which fits an i32, so the wrapping operators never wrap. They
// keep overflow guards out of the vector code.
import ./blends { Blend, Grid }
import ./grains { Stage }
import ./trials { Band, Interval, Pass, Trial }
import ./plain

// This is more than one vector, so that their divisions overlap. 64 and 128 were no faster.
const width = 32

type Ints = [i32; width]
type Floats = [F32; width]

// A vessel in each lane. `mass` and `sink_minutes` are what's left of the stage that it's in.
type Batch {
  stage: Ints = [0; width],
  mass: Ints,
  sink_minutes: Floats,
  dissolved: Ints = [0; width],
  withdrawn: Ints = [0; width],
  is_passing: Ints = [1; width],
  gap: Ints = [0; width],
}

// Returns the blends numbered `first..end` that pass, in order.
pub fn passes(trial: Trial, grid: Grid, first: Size, end: Size) -> List<Pass> {
  require first < end <= grid.size
  tested claim same as plain.passes

  var found = List<Pass>(), blend = grid.blend(first)
  var shares = List.filled(grid.settings, [i32(0); width])
  for start in first..end by width {
    // Any lanes that are left over repeat the last blend.
    for k in 0..width {
      for setting, share in blend.shares { shares[setting][k] = i32(share) }
      if start + k + 1 < end { grid.advance(edit blend) }
    }

    batch = simulate(trial, shares)
    for k in 0..min(width, end - start) {
      if batch.is_passing[k] == 1 { found.push(Pass { number: start + k, gap: batch.gap[k] }) }
    }
  }

  found
}

// Stops as soon as every lane has left a band. Neighbors in the grid are alike, so in most batches
// that's at the first sample.
simd fn simulate(trial: Trial, shares: [Ints]) -> Batch {
  opening = trial.stages[0]
  var batch = Batch { mass: masses(opening, shares), sink_minutes: [opening.sink_minutes; width] }
  for interval in trial.intervals {
    batch.stir(interval, trial.stages, shares)
    batch.judge(interval.band)
    if highest(batch.is_passing) == 0 { break }
    batch.withdraw(interval.sampled)
  }

  batch
}

inline fn Batch.stir(edit self, interval: Interval, stages: [Stage], shares: [Ints]) {
  var minutes = [interval.minutes; width], room = [i32(0); width]
  for k in 0..width { room[k] = max(i32(interval.capacity) -% @dissolved[k], 0) }
  room_before = room

  // Lanes that are ahead wait for the rest. So all of them read the same stage, with no gathers.
  var stage = lowest(@stage), furthest = highest(@stage)
  while stage <= furthest {
    next = stages.get(stage + 1) else break  // The last stage never ends.
    next_mass = masses(next, shares)
    for k in 0..width {
      room_after = room[k] -% @mass[k]
      first = pace(room[k], interval)
      last = pace(room_after, interval)
      sum = first + last
      needed = @sink_minutes[k] * (3.0 * sum / (sum * sum + 2.0 * first * last))
      finishes = (@stage[k] == stage) & (room_after >= 0) & (needed <= minutes[k])
      minutes[k] = if finishes { minutes[k] - needed } else { minutes[k] }
      room[k] = if finishes { room_after } else { room[k] }
      @stage[k] = if finishes { stage +% 1 } else { @stage[k] }
      @mass[k] = if finishes { next_mass[k] } else { @mass[k] }
      @sink_minutes[k] = if finishes { next.sink_minutes } else { @sink_minutes[k] }
    }

    if stage == furthest { furthest = highest(@stage) }
    stage += 1
  }

  for k in 0..width {
    needed = @sink_minutes[k] / minutes[k]
    fall = F32(@mass[k]) * interval.pace_per_mass
    drag = 0.5 * (needed + fall + (needed * needed + fall * fall / 3.0).sqrt())
    reach = pace(room[k], interval) / if drag < fall { fall } else { drag }
    done = if reach < 1.0 { reach } else { 1.0 }
    mass = min(rounded_down(done * F32(@mass[k])), room[k])
    @dissolved[k] = @dissolved[k] +% (room_before[k] -% room[k]) +% mass
    @mass[k] = @mass[k] -% mass
    @sink_minutes[k] *= 1.0 - done
  }
}

inline fn Batch.judge(edit self, band: Band) {
  for k in 0..width {
    released = @dissolved[k] +% @withdrawn[k]
    is_inside = (i32(band.low) <= released) & (released <= i32(band.high))
    @is_passing[k] = if is_inside { @is_passing[k] } else { 0 }
    @gap[k] = max(@gap[k], max(released -% i32(band.reference), i32(band.reference) -% released))
  }
}

inline fn Batch.withdraw(edit self, sampled: F64) {
  for k in 0..width {
    mass = rounded_down(F64(@dissolved[k]) * sampled)
    @dissolved[k] = @dissolved[k] -% mass
    @withdrawn[k] = @withdrawn[k] +% mass
  }
}

// Returns the mass that each lane's blend loses in a stage.
inline fn masses(stage: Stage, shares: [Ints]) -> Ints {
  var total = [i32(0); width]
  for setting, row in shares {
    loss = i32(stage.losses[setting])
    for k in 0..width { total[k] = total[k] +% row[k] *% loss }
  }

  total
}

inline fn pace(room: i32, interval: Interval) -> F32 {
  F32(room) * interval.pace_per_mass + interval.pace_at_capacity
}

inline fn rounded_down(mass: F64) -> i32 { i32(mass.to_int_clamped(0, grains.dose)) }

inline fn lowest(row: Ints) -> i32 {
  var found = i32.max_value()
  for k in 0..width { found = min(found, row[k]) }
  found
}

inline fn highest(row: Ints) -> i32 {
  var found = i32.min_value()
  for k in 0..width { found = max(found, row[k]) }
  found
}
