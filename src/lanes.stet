// The fast version, which simulates a batch of blends side by side, one in each SIMD lane.
//
// Each lane does the plain version's arithmetic in the plain version's order, so the two agree to
// the last bit, even about a blend on the edge of a band. That's proved by way of model.stet, so
// change all three together. plain.stet explains the formulas.
//
// Every mass is at most the dose, which fits an i32, so the wrapping operators never wrap. They
// keep overflow guards out of the vector code.
part proofs/lanes

import masks { Lane32, bitmask_x32 }
import cpu/simd512
import ./batches { Batch, Floats, Ints, LaneSet, has, width }
import ./blends { Blend, Grid }
import ./grains { Stage }
import ./ledgers { Ledger }
import ./model
import ./plain
import ./trials { Band, Interval, Trial }

pub type Simulator { pub readonly intervals: List<Interval>, rows: Frozen<List<Row>> }
  where rows.size < stopped

// A stage, with the mass that the last setting alone would lose in it, and what each percent of
// each other setting adds to that.
type Row { sink_minutes: F32, base: i32, extras: List<i32> }

pub fn Simulator.new(trial: Trial) -> Simulator {
  claim result.is_for(trial)

  Simulator { intervals: trial.intervals, rows: Frozen.of(trial.stages.map(Row.of)) }
}

fn Row.of(stage: Stage) -> Row {
  claim result.is_for(stage)

  last = stage.losses[stage.losses.size - 1]
  extras = List.filled_by(stage.losses.size - 1, setting => i32(stage.losses[setting] - last))
  Row { sink_minutes: stage.sink_minutes, base: i32(100 * last), extras }
}

// Returns the same trial with other bands.
pub fn Simulator.judging(self, bands: [Band]) -> Simulator {
  claim identical(result.rows, @rows)
  claim every i, band in bands {
    identical(result.intervals.get(i), Interval { ..@intervals[i], band })
  }

  Simulator {
    ..self,
    intervals: List.filled_by(bands.size, i => Interval { ..@intervals[i], band: bands[i] }),
  }
}

// Whether this simulates that trial.
pub spec fn Simulator.is_for(self, trial: Trial) -> Bool {
  identical(@intervals, trial.intervals)
    and @rows.size == trial.stages.size
    and every i, row in @rows { row.is_for(trial.stages[i]) }
}

// Simulates the `count` blends from `first` on in full, and returns a bit for each that passes.
pub fn Simulator.verdicts(self, grid: Grid, first: Size, count: Size) -> LaneSet {
  require 0 < count <= width, first + count <= grid.size
  claim every k in count..width { not has(result, k) }
  claim every trial: Trial {
    every blend: Blend {
      if @is_for(trial)
          and grid.settings == trial.settings()
          and grid.has(blend)
          and plain.curve(trial, blend) returns ledgers {
        every k in 0..count {
          if grid.number(blend) == first + k {
            has(result, k) == plain.stays_in_bands(trial, ledgers)
          }
        }
      }
    }
  }

  var batch = Batch.of_stretch(grid, first, count, @intervals.size)
  @simulate(edit batch, @intervals.size)
  batch.passing
}

// Whether a lane has the verdict that a curve gets at its first `samples` samples, and if it's
// passing, has those samples' released masses.
pub spec fn agrees(
  batch: Batch,
  lane: Lane32,
  curve: [Ledger],
  intervals: [Interval],
  samples: Int,
) -> Bool {
  if not (samples <= curve.size and samples <= intervals.size) { return false }
  is_inside = every i in 0..samples {
    intervals[i].band.low <= grains.dose - curve[i].solid <= intervals[i].band.high
  }

  has(batch.passing, lane) == is_inside
    and if is_inside {
      every i in 0..samples {
        i < batch.released.size and batch.released[i][lane] == grains.dose - curve[i].solid
      }
    }
}

// Fills in what a batch releases at its first `samples` samples. A lane stops as soon as it has
// left a band.
pub simd fn Simulator.simulate(self, edit batch: Batch, samples: Size) {
  claim identical(batch.shares, old batch.shares) and batch.numbers == old batch.numbers
  claim every k in 0..width {
    if has(batch.passing, k) { has(old batch.passing, k) }
  }

  // Each lane gets the plain version's verdict on its blend, and if it passes, the same curve.
  claim every trial: Trial {
    every blend: Blend {
      if @is_for(trial)
          and blend.shares.size == trial.settings()
          and plain.curve(trial, blend) returns ledgers {
        every k in 0..width {
          if has(old batch.passing, k) and (old batch).holds(k, blend) {
            agrees(batch, k, ledgers, @intervals, samples)
          }
        }
      }
    }
  }

  simd512.enable()

  mixed = whole_shares(batch)
  @follow(mixed, edit batch, samples)
  prove every trial: Trial {
    every blend: Blend {
      every k in 0..width {
        if @is_for(trial)
            and blend.shares.size == trial.settings()
            and (old batch).holds(k, blend) {
          identical(path(@rows, mixed, k), model.path_of(trial.stages, blend.shares))
        }
      }
    }
  } by {
    same_path(self, mixed, k, trial, blend)
  }
}

inline fn Simulator.follow(self, mixed: [Ints], edit batch: Batch, samples: Size) {
  claim samples <= @intervals.size
  claim identical(batch.shares, old batch.shares) and batch.numbers == old batch.numbers
  claim every k in 0..width {
    follows(batch, k, has(old batch.passing, k), path(@rows, mixed, k), @intervals, samples)
  }

  var vessels = Vessels.new(@rows, mixed)
  for i, interval in @intervals[..samples] {
    // Each lane has the verdict and the curve of the samples so far.
    invariant every k in 0..width {
      follows(batch, k, has(old batch.passing, k), path(@rows, mixed, k), @intervals, i)
    }

    invariant every k in 0..width {
      if has(batch.passing, k) {
        0 <= vessels.stage[k] < @rows.size
          and identical(vessels.state(k), model.after_samples(path(@rows, mixed, k), @intervals, i))
      }
    }

    vessels.stir(batch.passing, interval, @rows, mixed)

    // So the dissolved and the withdrawn mass are each the ledger's.
    prove every k in 0..width {
      if has(batch.passing, k) {
        identical(vessels.state(k), model.at_sample(path(@rows, mixed, k), @intervals, i))
      }
    }

    released = vessels.released()
    batch.released[i] = released
    batch.passing = still_inside(batch.passing, released, interval.band)
    prove every k in 0..width {
      follows(batch, k, has(old batch.passing, k), path(@rows, mixed, k), @intervals, i + 1)
    }

    if batch.passing == 0 { break }
    vessels.withdraw(interval.sampled)
  }
}

// In place of a stage's number, this marks a lane that's done with an interval.
const stopped = i32.max_value()

// A vessel in each lane. `mass` and `sink_minutes` are what's left of the stage that it's in.
type Vessels {
  stage: Ints = [0; width],
  mass: Ints,
  sink_minutes: Floats,
  dissolved: Ints = [0; width],
  withdrawn: Ints = [0; width],
}

// The room that's left in each lane's liquid, and the minutes until its sample.
type Budget { room: Ints, minutes: Floats }

inline fn Vessels.new(rows: [Row], mixed: [Ints]) -> Vessels {
  claim rows.size > 0
  claim every k in 0..width {
    identical(result.state(k), model.first_state(path(rows, mixed, k)))
  }

  Vessels { mass: masses(rows, 0, mixed), sink_minutes: [rows[0].sink_minutes; width] }
}

inline fn Vessels.stir(edit self, wanted: LaneSet, interval: Interval, rows: [Row], mixed: [Ints]) {
  proved require rows.size < stopped
  proved require every k in 0..width {
    if has(wanted, k) { 0 <= @stage[k] < rows.size }
  }

  claim every k in 0..width {
    if has(wanted, k) {
      0 <= @stage[k] < rows.size
        and identical(@state(k), model.stirred(path(rows, mixed, k), interval, (old self).state(k)))
    }
  }

  var room = [i32(0); width]
  for k in 0..width { room[k] = max(i32(interval.capacity) -% @dissolved[k], 0) }
  var budget = Budget { room, minutes: [interval.minutes; width] }
  spec first = budget

  // A lane that can't finish the stage that it's in has nothing to do with the later ones.
  start = @finish_stage(wanted, edit budget, interval)
  prove every k in 0..width {
    if has(wanted, k) {
      identical(
        model.crossed(path(rows, mixed, k), interval, @progress(first, k)),
        if start[k] == stopped {
          @progress(budget, k)
        } else {
          budget.goal(k, start[k], interval, rows, mixed)
        },
      )
    }
  }

  if lowest(start) != stopped { @cross_stages(start, edit budget, interval, rows, mixed) }

  @spend(budget, room, interval)
}

// Takes the rest of their stages out of the budgets of the lanes that can afford them. Returns the
// next stage of each of those, and `stopped` for the others.
inline fn Vessels.finish_stage(
  self,
  wanted: LaneSet,
  edit budget: Budget,
  interval: Interval,
) -> Ints {
  claim every k in 0..width {
    @has_tried(k, has(wanted, k), interval, old budget, budget, result[k])
  }

  var start = [i32(0); width]
  for k in 0..width {
    invariant every j in 0..k {
      @has_tried(j, has(wanted, j), interval, old budget, budget, start[j])
    }

    invariant every j in k..width { budget.is_same_in(j, old budget) }

    (room, minutes) = (budget.room[k], budget.minutes[k])
    room_after = room -% @mass[k]
    (above, below) = slowness(pace(room, interval), pace(room_after, interval))
    needed = @sink_minutes[k] * (above / below)
    finishes = has(wanted, k) & (room_after >= 0) & (needed <= minutes)
    budget.minutes[k] = if finishes { minutes - needed } else { minutes }
    budget.room[k] = if finishes { room_after } else { room }
    start[k] = if finishes { @stage[k] +% 1 } else { stopped }
  }

  start
}

// Takes each lane from its `start` through as many whole stages as it has time and room for. Lanes
// that start later wait for the rest, so all of them read the same stage, with no gathers.
inline fn Vessels.cross_stages(
  edit self,
  start: Ints,
  edit budget: Budget,
  interval: Interval,
  rows: [Row],
  mixed: [Ints],
) {
  proved require rows.size < stopped
  claim @dissolved == old @dissolved and @withdrawn == old @withdrawn
  claim every k in 0..width {
    if start[k] == stopped {
      identical(@progress(budget, k), (old self).progress(old budget, k))
    } else {
      0 <= @stage[k] < rows.size
        and identical(@progress(budget, k), (old budget).goal(k, start[k], interval, rows, mixed))
    }
  }

  last = rows.size - 1
  var stage = lowest(start), going = lanes_to_start(start)

  // This goes on falling after a lane has stopped, so that no stage has to wait to hear whether the
  // one before was finished.
  var left = copy budget

  // Each pass divides for one stage, gets the next ready, and weighs the one after that. The three
  // don't depend on each other, so the processor overlaps them.
  var now =
    Crossing.before(left.room, interval).next(stage, masses(rows, stage, mixed), start, interval)
  var next_mass = masses(rows, min(Int(stage) + 1, last), mixed)
  loop {
    invariant every k in 0..width {
      if start[k] == stopped {
        not has(going, k) and identical(@progress(budget, k), (old self).progress(old budget, k))
      } else if has(going, k) {
        identical(
          left.goal(k, max(stage, start[k]), interval, rows, mixed),
          (old budget).goal(k, start[k], interval, rows, mixed),
        )
      } else {
        0 <= @stage[k] < rows.size
          and identical(@progress(budget, k), (old budget).goal(k, start[k], interval, rows, mixed))
      }
    }

    invariant every k in 0..width {
      if stage < rows.size {
        now.is_from(
          k,
          left.room[k],
          start[k] <= stage,
          model.step_at(path(rows, mixed, k), stage).mass,
          interval,
        )
      }
    }

    invariant every k in 0..width {
      if stage < last {
        next_mass[k] == model.step_at(path(rows, mixed, k), Int(stage) + 1).mass
      }
    }

    sink_minutes = rows[stage].sink_minutes
    needed = now.minutes_needed(sink_minutes)
    next = now.next(stage +% 1, next_mass, start, interval)
    next_mass = masses(rows, min(Int(stage) + 2, last), mixed)
    stopping = now.stopping(going, needed, left)
    prove every k in 0..width {
      if has(going, k) and start[k] <= stage {
        identical(
          left.goal(k, stage, interval, rows, mixed),
          if has(stopping, k) {
            model.Progress {
              stage,
              left: model.Step { mass: left.room[k] -% now.room[k], sink_minutes },
              room: left.room[k],
              minutes: left.minutes[k],
            }
          } else {
            model.crossed(
              path(rows, mixed, k),
              interval,
              model.entering(
                path(rows, mixed, k),
                Int(stage) + 1,
                now.room[k],
                left.minutes[k] - needed[k],
              ),
            )
          },
        )
      }
    }

    if stopping != 0 {
      @stop(stopping, stage, sink_minutes, now.room, left, edit budget)
      going = without(going, stopping)
      if going == 0 { return }
    }

    left.pay(now.room, needed, start, stage)
    now = next
    stage +%= 1
  }
}

inline fn lanes_to_start(start: Ints) -> LaneSet {
  claim every k in 0..width { has(result, k) == (start[k] != stopped) }

  bitmask_x32(k => start[k] != stopped)
}

inline fn without(set: LaneSet, others: LaneSet) -> LaneSet {
  claim every k in 0..width { has(result, k) == (has(set, k) and not has(others, k)) }

  set & ~others
}

// Leaves these lanes at the start of a stage, with what's `left` of their budgets.
inline fn Vessels.stop(
  edit self,
  stopping: LaneSet,
  stage: i32,
  sink_minutes: F32,
  room_after: Ints,
  left: Budget,
  edit budget: Budget,
) {
  claim @dissolved == old @dissolved and @withdrawn == old @withdrawn
  claim every k in 0..width {
    identical(
      @progress(budget, k),
      if has(stopping, k) {
        model.Progress {
          stage,
          left: model.Step { mass: left.room[k] -% room_after[k], sink_minutes },
          room: left.room[k],
          minutes: left.minutes[k],
        }
      } else {
        (old self).progress(old budget, k)
      },
    )
  }

  for k in 0..width {
    stops = has(stopping, k)
    budget.minutes[k] = if stops { left.minutes[k] } else { budget.minutes[k] }
    budget.room[k] = if stops { left.room[k] } else { budget.room[k] }
    @stage[k] = if stops { stage } else { @stage[k] }
    @mass[k] = if stops { left.room[k] -% room_after[k] } else { @mass[k] }
    @sink_minutes[k] = if stops { sink_minutes } else { @sink_minutes[k] }
  }
}

// Pays for a stage in the lanes that have started.
inline fn Budget.pay(edit self, room_after: Ints, needed: Floats, start: Ints, stage: i32) {
  claim @room == room_after
  claim every k in 0..width {
    identical(
      @minutes[k],
      if start[k] <= stage { old @minutes[k] - needed[k] } else { old @minutes[k] },
    )
  }

  for k in 0..width {
    if start[k] <= stage { @minutes[k] -= needed[k] }
  }

  @room = room_after
}

// Spends the rest of each lane's budget on part of its stage. It began with `first_room`.
inline fn Vessels.spend(edit self, budget: Budget, first_room: Ints, interval: Interval) {
  claim every k in 0..width {
    identical(
      @state(k),
      model.finished(interval, (old self).state(k), first_room[k], (old self).progress(budget, k)),
    )
  }

  for k in 0..width {
    invariant every j in 0..k {
      identical(
        @state(j),
        model.finished(
          interval,
          (old self).state(j),
          first_room[j],
          (old self).progress(budget, j),
        ),
      )
    }

    needed = @sink_minutes[k] / budget.minutes[k]
    fall = F32(@mass[k]) * interval.pace_per_mass
    drag = 0.5 * (needed + fall + (needed * needed + fall * fall / 3.0).sqrt())
    reach = pace(budget.room[k], interval) / if drag < fall { fall } else { drag }
    done = if reach < 1.0 { reach } else { 1.0 }
    mass = min(whole(done * F32(@mass[k])), budget.room[k])
    @dissolved[k] = @dissolved[k] +% (first_room[k] -% budget.room[k]) +% mass
    @mass[k] = @mass[k] -% mass
    @sink_minutes[k] *= 1.0 - done
  }
}

// The room and the pace at the end of a stage, and the stage's `slowness`.
type Crossing { started: LaneSet, room: Ints, pace: Floats, above: Floats, below: Floats }

inline fn Crossing.before(room: Ints, interval: Interval) -> Crossing {
  claim result.room == room
  claim every k in 0..width { identical(result.pace[k], model.pace(room[k], interval)) }

  var paces = [F32(0); width]
  for k in 0..width { paces[k] = pace(room[k], interval) }
  Crossing { started: 0, room, pace: paces, above: paces, below: paces }
}

inline fn Crossing.next(self, stage: i32, mass: Ints, start: Ints, interval: Interval) -> Crossing {
  claim every k in 0..width {
    if identical(@pace[k], model.pace(@room[k], interval)) {
      result.is_from(k, @room[k], start[k] <= stage, mass[k], interval)
    }
  }

  var next = Crossing { ..self, started: bitmask_x32(k => start[k] <= stage) }
  for k in 0..width {
    next.room[k] = if start[k] <= stage { @room[k] -% mass[k] } else { @room[k] }
    next.pace[k] = pace(next.room[k], interval)
    (next.above[k], next.below[k]) = slowness(@pace[k], next.pace[k])
  }

  next
}

inline fn Crossing.minutes_needed(self, sink_minutes: F32) -> Floats {
  claim every k in 0..width { identical(result[k], sink_minutes * (@above[k] / @below[k])) }

  var needed = [F32(0); width]
  for k in 0..width { needed[k] = sink_minutes * (@above[k] / @below[k]) }
  needed
}

// Returns the lanes that are going and have started, but can't afford this stage.
inline fn Crossing.stopping(self, going: LaneSet, needed: Floats, left: Budget) -> LaneSet {
  claim every k in 0..width {
    has(result, k)
      == (has(going, k)
        and has(@started, k)
        and not (@room[k] >= 0 and needed[k] <= left.minutes[k]))
  }

  going & @started & ~bitmask_x32(k => (@room[k] >= 0) & (needed[k] <= left.minutes[k]))
}

inline fn Vessels.released(self) -> Ints {
  claim every k in 0..width { result[k] == @state(k).released() }

  var released = [i32(0); width]
  for k in 0..width { released[k] = @dissolved[k] +% @withdrawn[k] }
  released
}

inline fn Vessels.withdraw(edit self, sampled: F64) {
  claim every k in 0..width {
    identical(@state(k), model.sampled((old self).state(k), sampled))
  }

  for k in 0..width {
    mass = i32((F64(@dissolved[k]) * sampled).to_int_clamped(0, grains.dose))
    @dissolved[k] = @dissolved[k] -% mass
    @withdrawn[k] = @withdrawn[k] +% mass
  }
}

inline fn still_inside(passing: LaneSet, released: Ints, band: Band) -> LaneSet {
  claim every k in 0..width {
    has(result, k) == (has(passing, k) and band.low <= released[k] <= band.high)
  }

  passing & bitmask_x32(k => (i32(band.low) <= released[k]) & (released[k] <= i32(band.high)))
}

// Returns the shares of every setting but the last.
inline fn whole_shares(batch: Batch) -> List<Ints> {
  claim result.size == batch.shares.size - 1
  claim every setting, shares in result {
    every k in 0..width { shares[k] == batch.share(setting, k) }
  }

  List.filled_by(batch.shares.size - 1, setting => batch.whole_shares(setting))
}

// Returns the mass that each lane's blend loses in a stage.
inline fn masses(rows: [Row], stage: Int, mixed: [Ints]) -> Ints {
  claim 0 <= stage < rows.size
  claim every k in 0..width { result[k] == model.step_at(path(rows, mixed, k), stage).mass }

  extras = rows[stage].extras[..mixed.size]
  base = rows[stage].base
  var mass = [i32(0); width]
  for k in 0..width { mass[k] = base }
  for setting, shares in mixed {
    invariant every k in 0..width { mass[k] == mass_lost(rows[stage], mixed, k, setting) }

    extra = extras[setting]
    for k in 0..width { mass[k] +%= shares[k] *% extra }
  }

  mass
}

inline fn pace(room: i32, interval: Interval) -> F32 {
  F32(room) * interval.pace_per_mass + interval.pace_at_capacity
}

// Returns the top and bottom of a fraction: the mean of 1 / pace, as the pace goes from `first` to
// `last`.
inline fn slowness(first: F32, last: F32) -> (F32, F32) {
  sum = first + last
  (3.0 * sum, sum * sum + 2.0 * first * last)
}

inline fn whole(mass: F32) -> i32 { i32(mass.to_int_clamped(0, 1 << 30)) }

inline fn lowest(row: Ints) -> i32 {
  claim every k in 0..width { result <= row[k] }

  var found = i32.max_value()
  for k in 0..width { found = min(found, row[k]) }
  found
}
