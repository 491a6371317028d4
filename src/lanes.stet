// The fast version, which simulates a batch of blends side by side, one in each SIMD lane.
//
// Each lane does the plain version's arithmetic in the plain version's order, so the two agree to
// the last bit, even about a blend on the edge of a band. Change them together. plain.stet explains
// the formulas.
//
// Every mass is at most the dose, which fits an i32, so the wrapping operators never wrap. They
// keep overflow guards out of the vector code.
import masks { bitmask_x32 }
import cpu/simd512
import ./blends { Grid }
import ./grains
import ./plain
import ./shortlists { Shortlist }
import ./trials { Band, Interval, Pass, Trial }

// This is more than one vector, so that their divisions overlap.
pub const width = 32

pub type Ints = [i32; width]
pub type Floats = [F32; width]

// A bit for each lane.
type LaneSet = u32
const all_lanes: LaneSet = 0xffff_ffff

// Some blends, and what became of them.
pub type Batch {
  pub readonly numbers: [Size; width],
  pub readonly shares: List<Floats>,  // A row for each setting.
  pub readonly released: List<Ints>,  // A row for each sampling time.
  pub readonly gap: Ints,
  pub readonly passing: LaneSet,
}

// A trial, with its stages in one flat table. Each has its sink minutes, the mass that the last
// setting alone would lose, and what each percent of each other setting adds to that.
//
// Those masses are whole numbers, and every sum of them is below 2^24. So they're exact as floats,
// which multiply faster than integers.
pub type Simulator { intervals: List<Interval>, table: List<F32> }

pub fn Simulator.new(trial: Trial) -> Simulator {
  var table = List<F32>()
  last = trial.settings() - 1
  for stage in trial.stages {
    table.extend([stage.sink_minutes, F32(100 * stage.losses[last])])
    for loss in stage.losses[..last] { table.push(F32(loss - stage.losses[last])) }
  }

  table.grow_by(2 * (last + 2), 0.0)  // `cross_stages` reads two stages ahead.
  Simulator { intervals: trial.intervals, table }
}

// Returns the same trial with other bands.
pub fn Simulator.judging(self, bands: [Band]) -> Simulator {
  Simulator {
    ..self,
    intervals: List.filled_by(bands.size, i => Interval { ..@intervals[i], band: bands[i] }),
  }
}

// Returns the blends numbered `first..end` that pass, in order.
pub fn passes(trial: Trial, grid: Grid, first: Size, end: Size) -> List<Pass> {
  require first < end <= grid.size, grid.settings == trial.settings()
  tested claim same as plain.passes

  Simulator.new(trial).passes(Shortlist.between(grid, first, end))
}

// Returns the listed blends that pass, in order.
pub fn Simulator.passes(self, list: Shortlist) -> List<Pass> {
  var found = List<Pass>()
  @each_batch(list, batch => {
    for k in 0..width {
      if batch.has_passed(k) {
        found.push(Pass { number: batch.numbers[k], gap: batch.gap[k] })
      }
    }
  })

  found
}

pub fn Batch.has_passed(self, lane: masks.Lane32) -> Bool { (@passing >> lane) & 1 == 1 }

// Simulates the listed blends, and hands them over in order.
pub fn Simulator.each_batch(self, list: Shortlist, visit: fn(Batch)) {
  var batch = Batch {
    numbers: [0; width],
    shares: List.filled(list.grid.settings, [F32(0); width]),
    released: List.filled(@intervals.size, [i32(0); width]),
    gap: [0; width],
    passing: 0,
  }

  var at = Position {}
  while at.run < list.runs.size {
    batch.load(list, edit at)
    batch.simulate(@intervals, @table)
    visit(batch)
  }
}

// How far into a shortlist the batches have got.
type Position { run: Size = 0, blend: Size = 0 }

// Any lanes that are left over repeat the last blend, and don't count as passing.
simd fn Batch.load(edit self, list: Shortlist, edit at: Position) {
  simd512.enable()

  settings = list.grid.settings
  var filled = 0
  while filled < width and at.run < list.runs.size {
    run = list.runs[at.run]
    count = min(run.size - at.blend, width - filled)
    (from, skipped, last) = (i32(filled), i32(at.blend), i32(count - 1))
    var moved = [F32(0); width]
    for k in 0..width {
      moved[k] = F32(skipped +% min(i32(k) -% from, last)) * F32(list.grid.step)
    }

    for setting, share in list.shares[at.run * settings..(at.run + 1) * settings] {
      direction = F32(Int(setting == settings - 2) - Int(setting == settings - 1))
      edit row = @shares[setting]
      for k in 0..width {
        row[k] = if i32(k) >= from { F32(share) + direction * moved[k] } else { row[k] }
      }
    }

    for k in 0..count { @numbers[filled + k] = run.first + at.blend + k }
    filled += count
    at.blend += count
    if at.blend == run.size { at = Position { run: at.run + 1 } }
  }

  @passing = all_lanes >> (width - filled)
}

// Stops as soon as every lane has left a band.
simd fn Batch.simulate(edit self, intervals: [Interval], table: [F32]) {
  simd512.enable()

  mixed = @shares[..@shares.size - 1]
  var vessels = Vessels { mass: masses(table, mixed), sink_minutes: [table[0]; width] }
  @gap = [0; width]
  for i, interval in intervals {
    vessels.stir(interval, table, mixed)
    var released = [i32(0); width]
    for k in 0..width { released[k] = vessels.dissolved[k] +% vessels.withdrawn[k] }
    @released[i] = released
    @passing &= inside(released, interval.band)
    if @passing == 0 { break }

    reference = i32(interval.band.reference)
    for k in 0..width {
      @gap[k] = max(@gap[k], max(released[k] -% reference, reference -% released[k]))
    }

    vessels.withdraw(interval.sampled)
  }
}

// In place of a stage's number, this marks a lane that's done with an interval.
const stopped = i32.max_value()

// A vessel in each lane. `mass` and `sink_minutes` are what's left of the stage that it's in.
type Vessels {
  stage: Ints = [0; width],
  mass: Ints,
  sink_minutes: Floats,
  dissolved: Ints = [0; width],
  withdrawn: Ints = [0; width],
}

inline fn Vessels.stir(edit self, interval: Interval, table: [F32], mixed: [Floats]) {
  var minutes = [interval.minutes; width], room = [i32(0); width]
  for k in 0..width { room[k] = max(i32(interval.capacity) -% @dissolved[k], 0) }
  room_before = room

  // A lane that can't finish the stage that it's in has nothing to do with the later ones.
  var start = [i32(0); width]
  for k in 0..width {
    room_after = room[k] -% @mass[k]
    (above, below) = slowness(pace(room[k], interval), pace(room_after, interval))
    needed = @sink_minutes[k] * (above / below)
    finishes = (room_after >= 0) & (needed <= minutes[k])
    minutes[k] = if finishes { minutes[k] - needed } else { minutes[k] }
    room[k] = if finishes { room_after } else { room[k] }
    start[k] = if finishes { @stage[k] +% 1 } else { stopped }
  }

  if lowest(start) != stopped {
    @cross_stages(start, edit minutes, edit room, interval, table, mixed)
  }

  for k in 0..width {
    needed = @sink_minutes[k] / minutes[k]
    fall = F32(@mass[k]) * interval.pace_per_mass
    drag = 0.5 * (needed + fall + (needed * needed + fall * fall / 3.0).sqrt())
    reach = pace(room[k], interval) / if drag < fall { fall } else { drag }
    done = if reach < 1.0 { reach } else { 1.0 }
    mass = min(whole(done * F32(@mass[k])), room[k])
    @dissolved[k] = @dissolved[k] +% (room_before[k] -% room[k]) +% mass
    @mass[k] = @mass[k] -% mass
    @sink_minutes[k] *= 1.0 - done
  }
}

// Takes each lane from its `start` through as many whole stages as it has time and room for. Lanes
// that start later wait for the rest, so all of them read the same stage, with no gathers.
inline fn Vessels.cross_stages(
  edit self,
  start: Ints,
  edit minutes: Floats,
  edit room: Ints,
  interval: Interval,
  table: [F32],
  mixed: [Floats],
) {
  stride = mixed.size + 2
  var stage = lowest(start), going = bitmask_x32(k => start[k] != stopped)
  var rest = table[Int(stage) * stride..]

  // These go on falling after a lane has stopped, so that no stage has to wait to hear whether the
  // one before was finished.
  var minutes_left = copy minutes, room_left = copy room

  // Each pass divides for one stage, gets the next ready, and weighs the one after that. The three
  // don't depend on each other, so the processor overlaps them.
  var now = Crossing.before(room, interval).next(stage, masses(rest, mixed), start, interval)
  var next_mass = masses(rest[stride..], mixed)
  loop {
    var needed = [F32(0); width]
    for k in 0..width { needed[k] = rest[0] * (now.above[k] / now.below[k]) }
    next = now.next(stage +% 1, next_mass, start, interval)
    next_mass = masses(rest[2 * stride..], mixed)

    finishing = bitmask_x32(k => (now.room[k] >= 0) & (needed[k] <= minutes_left[k]))
    stopping = going & now.started & ~finishing
    if stopping != 0 {
      for k in 0..width {
        stops = (stopping >> k) & 1 == 1
        minutes[k] = if stops { minutes_left[k] } else { minutes[k] }
        room[k] = if stops { room_left[k] } else { room[k] }
        @stage[k] = if stops { stage } else { @stage[k] }
        @mass[k] = if stops { room_left[k] -% now.room[k] } else { @mass[k] }
        @sink_minutes[k] = if stops { rest[0] } else { @sink_minutes[k] }
      }

      going ^= stopping
      if going == 0 { return }
    }

    for k in 0..width {
      if start[k] <= stage { minutes_left[k] -= needed[k] }
    }

    (room_left, now, rest) = (now.room, next, rest[stride..])
    stage +%= 1
  }
}

// The room and the pace at the end of a stage, and the stage's `slowness`.
type Crossing { started: LaneSet, room: Ints, pace: Floats, above: Floats, below: Floats }

inline fn Crossing.before(room: Ints, interval: Interval) -> Crossing {
  var paces = [F32(0); width]
  for k in 0..width { paces[k] = pace(room[k], interval) }
  Crossing { started: 0, room, pace: paces, above: paces, below: paces }
}

inline fn Crossing.next(self, stage: i32, mass: Ints, start: Ints, interval: Interval) -> Crossing {
  var next = Crossing { ..self, started: bitmask_x32(k => start[k] <= stage) }
  for k in 0..width {
    next.room[k] = if start[k] <= stage { @room[k] -% mass[k] } else { @room[k] }
    next.pace[k] = pace(next.room[k], interval)
    (next.above[k], next.below[k]) = slowness(@pace[k], next.pace[k])
  }

  next
}

inline fn Vessels.withdraw(edit self, sampled: F64) {
  for k in 0..width {
    mass = i32((F64(@dissolved[k]) * sampled).to_int_clamped(0, grains.dose))
    @dissolved[k] = @dissolved[k] -% mass
    @withdrawn[k] = @withdrawn[k] +% mass
  }
}

inline fn inside(released: Ints, band: Band) -> LaneSet {
  bitmask_x32(k => (i32(band.low) <= released[k]) & (released[k] <= i32(band.high)))
}

// Returns the mass that each lane's blend loses in the table's first stage. `mixed` has the shares
// of every setting but the last.
inline fn masses(table: [F32], mixed: [Floats]) -> Ints {
  row = table[..mixed.size + 2]
  var total = [row[1]; width], mass = [i32(0); width]
  for setting, shares in mixed {
    extra = row[setting + 2]
    for k in 0..width { total[k] = shares[k].mul_add(extra, total[k]) }
  }

  for k in 0..width { mass[k] = whole(total[k]) }
  mass
}

inline fn pace(room: i32, interval: Interval) -> F32 {
  F32(room) * interval.pace_per_mass + interval.pace_at_capacity
}

// Returns the top and bottom of a fraction: the mean of 1 / pace, as the pace goes from `first` to
// `last`. Doubling is exact, so fusing it with the sum changes nothing.
inline fn slowness(first: F32, last: F32) -> (F32, F32) {
  sum = first + last
  (3.0 * sum, (first * last).mul_add(2.0, sum * sum))
}

inline fn whole(mass: F32) -> i32 { i32(mass.to_int_clamped(0, 1 << 24)) }

inline fn lowest(row: Ints) -> i32 {
  var found = i32.max_value()
  for k in 0..width { found = min(found, row[k]) }
  found
}
