// The fast version, which simulates a batch of blends side by side, one in each SIMD lane.
//
// Each lane does the plain version's arithmetic in the plain version's order, so the two agree to
// the last bit, even about a blend on the edge of a band. Change them together. plain.stet explains
// the formulas.
//
// Every mass is at most the dose, which fits an i32, so the wrapping operators never wrap. They
// keep overflow guards out of the vector code.
import masks { bitmask_x32 }
import cpu/simd512
import ./batches { Batch, Floats, Ints, LaneSet, Position, has, width }
import ./blends { Grid }
import ./grains { Stage }
import ./plain
import ./shortlists { Shortlist }
import ./trials { Band, Interval, Pass, Trial }

pub type Simulator { pub readonly intervals: List<Interval>, rows: Frozen<List<Row>> }

// A stage, with the mass that the last setting alone would lose in it, and what each percent of
// each other setting adds to that.
type Row { sink_minutes: F32, base: i32, extras: List<i32> }

pub fn Simulator.new(trial: Trial) -> Simulator {
  Simulator { intervals: trial.intervals, rows: Frozen.of(trial.stages.map(Row.of)) }
}

fn Row.of(stage: Stage) -> Row {
  last = stage.losses[stage.losses.size - 1]
  extras = List.filled_by(stage.losses.size - 1, setting => i32(stage.losses[setting] - last))
  Row { sink_minutes: stage.sink_minutes, base: i32(100 * last), extras }
}

// Returns the same trial with other bands.
pub fn Simulator.judging(self, bands: [Band]) -> Simulator {
  Simulator {
    ..self,
    intervals: List.filled_by(bands.size, i => Interval { ..@intervals[i], band: bands[i] }),
  }
}

// Returns the blends numbered `first..end` that pass, in order. A sweep calls `simulate` itself,
// and this says what it can rely on.
pub fn passes(trial: Trial, grid: Grid, first: Size, end: Size) -> List<Pass> {
  require first < end <= grid.size, grid.settings == trial.settings()
  tested claim same as plain.passes

  (simulator, list) = (Simulator.new(trial), Shortlist.between(grid, first, end))
  var found = List<Pass>(), batch = Batch.new(grid.settings, trial.intervals.size)
  var at = Position.start()
  while batch.load(list, edit at) {
    simulator.simulate(edit batch, trial.intervals.size)
    batch.measure_gaps(trial.intervals)
    batch.add_passes(edit found, lane => batch.numbers[lane])
  }

  found
}

// Fills in what a batch releases at its first `samples` samples. A lane stops as soon as it has
// left a band.
pub simd fn Simulator.simulate(self, edit batch: Batch, samples: Size) {
  simd512.enable()

  mixed = whole_shares(batch)
  var vessels = Vessels.new(@rows[0], mixed)
  for i, interval in @intervals[..samples] {
    vessels.stir(batch.passing, interval, @rows, mixed)
    var released = [i32(0); width]
    for k in 0..width { released[k] = vessels.dissolved[k] +% vessels.withdrawn[k] }
    batch.released[i] = released
    batch.passing &= inside(released, interval.band)
    if batch.passing == 0 { break }
    vessels.withdraw(interval.sampled)
  }
}

// In place of a stage's number, this marks a lane that's done with an interval.
const stopped = i32.max_value()

// A vessel in each lane. `mass` and `sink_minutes` are what's left of the stage that it's in.
type Vessels {
  stage: Ints = [0; width],
  mass: Ints,
  sink_minutes: Floats,
  dissolved: Ints = [0; width],
  withdrawn: Ints = [0; width],
}

inline fn Vessels.new(first: Row, mixed: [Ints]) -> Vessels {
  Vessels { mass: masses(first, mixed), sink_minutes: [first.sink_minutes; width] }
}

inline fn Vessels.stir(edit self, wanted: LaneSet, interval: Interval, rows: [Row], mixed: [Ints]) {
  var minutes = [interval.minutes; width], room = [i32(0); width]
  for k in 0..width { room[k] = max(i32(interval.capacity) -% @dissolved[k], 0) }
  room_before = room

  // A lane that can't finish the stage that it's in has nothing to do with the later ones.
  var start = [i32(0); width]
  for k in 0..width {
    room_after = room[k] -% @mass[k]
    (above, below) = slowness(pace(room[k], interval), pace(room_after, interval))
    needed = @sink_minutes[k] * (above / below)
    finishes = has(wanted, k) & (room_after >= 0) & (needed <= minutes[k])
    minutes[k] = if finishes { minutes[k] - needed } else { minutes[k] }
    room[k] = if finishes { room_after } else { room[k] }
    start[k] = if finishes { @stage[k] +% 1 } else { stopped }
  }

  if lowest(start) != stopped {
    @cross_stages(start, edit minutes, edit room, interval, rows, mixed)
  }

  for k in 0..width {
    needed = @sink_minutes[k] / minutes[k]
    fall = F32(@mass[k]) * interval.pace_per_mass
    drag = 0.5 * (needed + fall + (needed * needed + fall * fall / 3.0).sqrt())
    reach = pace(room[k], interval) / if drag < fall { fall } else { drag }
    done = if reach < 1.0 { reach } else { 1.0 }
    mass = min(whole(done * F32(@mass[k])), room[k])
    @dissolved[k] = @dissolved[k] +% (room_before[k] -% room[k]) +% mass
    @mass[k] = @mass[k] -% mass
    @sink_minutes[k] *= 1.0 - done
  }
}

// Takes each lane from its `start` through as many whole stages as it has time and room for. Lanes
// that start later wait for the rest, so all of them read the same stage, with no gathers.
inline fn Vessels.cross_stages(
  edit self,
  start: Ints,
  edit minutes: Floats,
  edit room: Ints,
  interval: Interval,
  rows: [Row],
  mixed: [Ints],
) {
  last = rows.size - 1
  var stage = lowest(start), going = bitmask_x32(k => start[k] != stopped)

  // These go on falling after a lane has stopped, so that no stage has to wait to hear whether the
  // one before was finished.
  var minutes_left = copy minutes, room_left = copy room

  // Each pass divides for one stage, gets the next ready, and weighs the one after that. The three
  // don't depend on each other, so the processor overlaps them.
  var now = Crossing.before(room, interval).next(stage, masses(rows[stage], mixed), start, interval)
  var next_mass = masses(rows[min(Int(stage) + 1, last)], mixed)
  loop {
    sink_minutes = rows[stage].sink_minutes
    var needed = [F32(0); width]
    for k in 0..width { needed[k] = sink_minutes * (now.above[k] / now.below[k]) }
    next = now.next(stage +% 1, next_mass, start, interval)
    next_mass = masses(rows[min(Int(stage) + 2, last)], mixed)

    finishing = bitmask_x32(k => (now.room[k] >= 0) & (needed[k] <= minutes_left[k]))
    stopping = going & now.started & ~finishing
    if stopping != 0 {
      for k in 0..width {
        stops = has(stopping, k)
        minutes[k] = if stops { minutes_left[k] } else { minutes[k] }
        room[k] = if stops { room_left[k] } else { room[k] }
        @stage[k] = if stops { stage } else { @stage[k] }
        @mass[k] = if stops { room_left[k] -% now.room[k] } else { @mass[k] }
        @sink_minutes[k] = if stops { sink_minutes } else { @sink_minutes[k] }
      }

      going ^= stopping
      if going == 0 { return }
    }

    for k in 0..width {
      if start[k] <= stage { minutes_left[k] -= needed[k] }
    }

    (room_left, now) = (now.room, next)
    stage +%= 1
  }
}

// The room and the pace at the end of a stage, and the stage's `slowness`.
type Crossing { started: LaneSet, room: Ints, pace: Floats, above: Floats, below: Floats }

inline fn Crossing.before(room: Ints, interval: Interval) -> Crossing {
  var paces = [F32(0); width]
  for k in 0..width { paces[k] = pace(room[k], interval) }
  Crossing { started: 0, room, pace: paces, above: paces, below: paces }
}

inline fn Crossing.next(self, stage: i32, mass: Ints, start: Ints, interval: Interval) -> Crossing {
  var next = Crossing { ..self, started: bitmask_x32(k => start[k] <= stage) }
  for k in 0..width {
    next.room[k] = if start[k] <= stage { @room[k] -% mass[k] } else { @room[k] }
    next.pace[k] = pace(next.room[k], interval)
    (next.above[k], next.below[k]) = slowness(@pace[k], next.pace[k])
  }

  next
}

inline fn Vessels.withdraw(edit self, sampled: F64) {
  for k in 0..width {
    mass = i32((F64(@dissolved[k]) * sampled).to_int_clamped(0, grains.dose))
    @dissolved[k] = @dissolved[k] -% mass
    @withdrawn[k] = @withdrawn[k] +% mass
  }
}

inline fn inside(released: Ints, band: Band) -> LaneSet {
  bitmask_x32(k => (i32(band.low) <= released[k]) & (released[k] <= i32(band.high)))
}

// Returns the shares of every setting but the last.
inline fn whole_shares(batch: Batch) -> List<Ints> {
  var mixed = List.filled(batch.shares.size - 1, [i32(0); width])
  for setting in 0..mixed.size {
    var shares = [i32(0); width]
    for k in 0..width {
      shares[k] = i32(batch.shares[setting][k].to_int_clamped(0, 100))
    }

    mixed[setting] = shares
  }

  mixed
}

// Returns the mass that each lane's blend loses in a stage.
inline fn masses(row: Row, mixed: [Ints]) -> Ints {
  extras = row.extras[..mixed.size]
  var mass = [i32(0); width]
  for k in 0..width { mass[k] = row.base }
  for setting, shares in mixed {
    extra = extras[setting]
    for k in 0..width { mass[k] +%= shares[k] *% extra }
  }

  mass
}

inline fn pace(room: i32, interval: Interval) -> F32 {
  F32(room) * interval.pace_per_mass + interval.pace_at_capacity
}

// Returns the top and bottom of a fraction: the mean of 1 / pace, as the pace goes from `first` to
// `last`.
inline fn slowness(first: F32, last: F32) -> (F32, F32) {
  sum = first + last
  (3.0 * sum, sum * sum + 2.0 * first * last)
}

inline fn whole(mass: F32) -> i32 { i32(mass.to_int_clamped(0, 1 << 24)) }

inline fn lowest(row: Ints) -> i32 {
  var found = i32.max_value()
  for k in 0..width { found = min(found, row[k]) }
  found
}
