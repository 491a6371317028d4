// The fast version, which simulates a batch of blends side by side, one in each SIMD lane.
//
// Each lane does the plain version's arithmetic in the plain version's order, so the two agree to
// the last bit, even about a blend on the edge of a band. Change them together. plain.stet explains
// the formulas.
//
// Every mass is at most the dose, which fits an i32, so the wrapping operators never wrap. They
// keep overflow guards out of the vector code.
import masks { bitmask_x32 }
import masks { bitmask_x32 }
import cpu/simd512
import ./batches { Batch, Floats, Ints, LaneSet, Position, has, mix, width }
import ./blends { Grid }
import ./grains
import ./plain
import ./shortlists { Shortlist }
import ./trials { Band, Interval, Pass, Trial }

// A trial, with its stages in one flat table. Each has its sink minutes, and then the weights that
// `mix` its losses.
//
// Those losses are whole numbers, and every sum of them is below 2^24. So they're exact as floats,
// which multiply faster than integers.
pub type Simulator { pub readonly intervals: List<Interval>, pub readonly table: List<F32> }

pub fn Simulator.new(trial: Trial) -> Simulator {
  var table = List<F32>()
  for stage in trial.stages {
    table.push(stage.sink_minutes)
    table.extend(batches.weights(stage.losses.map(loss => F64(loss))))
  }

  table.grow_by(2 * (trial.settings() + 1), 0.0)  // `cross_stages` reads two stages ahead.
  Simulator { intervals: trial.intervals, table }
}

// Returns the same trial with other bands.
pub fn Simulator.judging(self, bands: [Band]) -> Simulator {
  Simulator {
    ..self,
    intervals: List.filled_by(bands.size, i => Interval { ..@intervals[i], band: bands[i] }),
  }
}

// Returns the blends numbered `first..end` that pass, in order. A sweep calls `simulate` itself,
// and this says what it can rely on.
pub fn passes(trial: Trial, grid: Grid, first: Size, end: Size) -> List<Pass> {
  require first < end <= grid.size, grid.settings == trial.settings()
  tested claim same as plain.passes

  (simulator, list) = (Simulator.new(trial), Shortlist.between(grid, first, end))
  var found = List<Pass>(), batch = Batch.new(grid.settings, trial.intervals.size)
  var at = Position.start()
  while batch.load(list, edit at) {
    simulator.simulate(edit batch, trial.intervals.size)
    batch.measure_gaps(trial.intervals)
    batch.add_passes(edit found, lane => batch.numbers[lane])
  }

  found
}

// Fills in what a batch releases at its first `samples` samples. A lane stops as soon as it has
// left a band.
pub simd fn Simulator.simulate(self, edit batch: Batch, samples: Size) {
  simd512.enable()

  mixed = batch.shares[..batch.shares.size - 1]
  var vessels = Vessels { mass: masses(@table, mixed), sink_minutes: [@table[0]; width] }
  for i, interval in @intervals[..samples] {
    vessels.stir(batch.passing, interval, @table, mixed)
    var released = [i32(0); width]
    for k in 0..width { released[k] = vessels.dissolved[k] +% vessels.withdrawn[k] }
    batch.released[i] = released
    batch.passing &= inside(released, interval.band)
    if batch.passing == 0 { break }
    vessels.withdraw(interval.sampled)
  }
}

// In place of a stage's number, this marks a lane that's done with an interval.
const stopped = i32.max_value()

// A vessel in each lane. `mass` and `sink_minutes` are what's left of the stage that it's in.
type Vessels {
  stage: Ints = [0; width],
  mass: Ints,
  sink_minutes: Floats,
  dissolved: Ints = [0; width],
  withdrawn: Ints = [0; width],
}

inline fn Vessels.stir(
  edit self,
  wanted: LaneSet,
  interval: Interval,
  table: [F32],
  mixed: [Floats],
) {
  var minutes = [interval.minutes; width], room = [i32(0); width]
  for k in 0..width { room[k] = max(i32(interval.capacity) -% @dissolved[k], 0) }
  room_before = room

  // A lane that can't finish the stage that it's in has nothing to do with the later ones.
  var start = [i32(0); width]
  for k in 0..width {
    room_after = room[k] -% @mass[k]
    (above, below) = slowness(pace(room[k], interval), pace(room_after, interval))
    needed = @sink_minutes[k] * (above / below)
    finishes = has(wanted, k) & (room_after >= 0) & (needed <= minutes[k])
    minutes[k] = if finishes { minutes[k] - needed } else { minutes[k] }
    room[k] = if finishes { room_after } else { room[k] }
    start[k] = if finishes { @stage[k] +% 1 } else { stopped }
  }

  if lowest(start) != stopped {
    @cross_stages(start, edit minutes, edit room, interval, table, mixed)
  }

  for k in 0..width {
    needed = @sink_minutes[k] / minutes[k]
    fall = F32(@mass[k]) * interval.pace_per_mass
    drag = 0.5 * (needed + fall + (needed * needed + fall * fall / 3.0).sqrt())
    reach = pace(room[k], interval) / if drag < fall { fall } else { drag }
    done = if reach < 1.0 { reach } else { 1.0 }
    mass = min(whole(done * F32(@mass[k])), room[k])
    @dissolved[k] = @dissolved[k] +% (room_before[k] -% room[k]) +% mass
    @mass[k] = @mass[k] -% mass
    @sink_minutes[k] *= 1.0 - done
  }
}

// Takes each lane from its `start` through as many whole stages as it has time and room for. Lanes
// that start later wait for the rest, so all of them read the same stage, with no gathers.
inline fn Vessels.cross_stages(
  edit self,
  start: Ints,
  edit minutes: Floats,
  edit room: Ints,
  interval: Interval,
  table: [F32],
  mixed: [Floats],
) {
  stride = mixed.size + 2
  var stage = lowest(start), going = bitmask_x32(k => start[k] != stopped)
  var rest = table[Int(stage) * stride..]

  // These go on falling after a lane has stopped, so that no stage has to wait to hear whether the
  // one before was finished.
  var minutes_left = copy minutes, room_left = copy room

  // Each pass divides for one stage, gets the next ready, and weighs the one after that. The three
  // don't depend on each other, so the processor overlaps them.
  var now = Crossing.before(room, interval).next(stage, masses(rest, mixed), start, interval)
  var next_mass = masses(rest[stride..], mixed)
  loop {
    var needed = [F32(0); width]
    for k in 0..width { needed[k] = rest[0] * (now.above[k] / now.below[k]) }
    next = now.next(stage +% 1, next_mass, start, interval)
    next_mass = masses(rest[2 * stride..], mixed)

    finishing = bitmask_x32(k => (now.room[k] >= 0) & (needed[k] <= minutes_left[k]))
    stopping = going & now.started & ~finishing
    if stopping != 0 {
      for k in 0..width {
        stops = has(stopping, k)
        minutes[k] = if stops { minutes_left[k] } else { minutes[k] }
        room[k] = if stops { room_left[k] } else { room[k] }
        @stage[k] = if stops { stage } else { @stage[k] }
        @mass[k] = if stops { room_left[k] -% now.room[k] } else { @mass[k] }
        @sink_minutes[k] = if stops { rest[0] } else { @sink_minutes[k] }
      }

      going ^= stopping
      if going == 0 { return }
    }

    for k in 0..width {
      if start[k] <= stage { minutes_left[k] -= needed[k] }
    }

    (room_left, now, rest) = (now.room, next, rest[stride..])
    stage +%= 1
  }
}

// The room and the pace at the end of a stage, and the stage's `slowness`.
type Crossing { started: LaneSet, room: Ints, pace: Floats, above: Floats, below: Floats }

inline fn Crossing.before(room: Ints, interval: Interval) -> Crossing {
  var paces = [F32(0); width]
  for k in 0..width { paces[k] = pace(room[k], interval) }
  Crossing { started: 0, room, pace: paces, above: paces, below: paces }
}

inline fn Crossing.next(self, stage: i32, mass: Ints, start: Ints, interval: Interval) -> Crossing {
  var next = Crossing { ..self, started: bitmask_x32(k => start[k] <= stage) }
  for k in 0..width {
    next.room[k] = if start[k] <= stage { @room[k] -% mass[k] } else { @room[k] }
    next.pace[k] = pace(next.room[k], interval)
    (next.above[k], next.below[k]) = slowness(@pace[k], next.pace[k])
  }

  next
}

inline fn Vessels.withdraw(edit self, sampled: F64) {
  for k in 0..width {
    mass = i32((F64(@dissolved[k]) * sampled).to_int_clamped(0, grains.dose))
    @dissolved[k] = @dissolved[k] -% mass
    @withdrawn[k] = @withdrawn[k] +% mass
  }
}

inline fn inside(released: Ints, band: Band) -> LaneSet {
  bitmask_x32(k => (i32(band.low) <= released[k]) & (released[k] <= i32(band.high)))
}

// Returns the mass that each lane's blend loses in the table's first stage.
inline fn masses(table: [F32], mixed: [Floats]) -> Ints {
  total = mix(table[1..], mixed)
  var mass = [i32(0); width]
  for k in 0..width { mass[k] = whole(total[k]) }
  mass
}

inline fn pace(room: i32, interval: Interval) -> F32 {
  F32(room) * interval.pace_per_mass + interval.pace_at_capacity
}

// Returns the top and bottom of a fraction: the mean of 1 / pace, as the pace goes from `first` to
// `last`. Doubling is exact, so fusing it with the sum changes nothing.
inline fn slowness(first: F32, last: F32) -> (F32, F32) {
  sum = first + last
  (3.0 * sum, (first * last).mul_add(2.0, sum * sum))
}

inline fn whole(mass: F32) -> i32 { i32(mass.to_int_clamped(0, 1 << 24)) }

inline fn lowest(row: Ints) -> i32 {
  var found = i32.max_value()
  for k in 0..width { found = min(found, row[k]) }
  found
}
