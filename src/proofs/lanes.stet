// What each lane's numbers stand for in the model.
part of lanes

spec fn Row.is_for(self, stage: Stage) -> Bool {
  last = stage.losses.last() else return false
  identical(@sink_minutes, stage.sink_minutes)
    and @base == 100 * last
    and @extras.size == stage.losses.size - 1
    and every setting, extra in @extras { extra == stage.losses[setting] - last }
}

spec fn path(rows: [Row], mixed: [Ints], lane: Lane32) -> [model.Step] {
  claim result.size == rows.size

  rows.map(row => model.Step {
    mass: mass_lost(row, mixed, lane, mixed.size),
    sink_minutes: row.sink_minutes,
  })
}

// What a lane's blend would lose if the last setting had all the shares after the first `settings`.
spec fn mass_lost(row: Row, mixed: [Ints], lane: Lane32, settings: Int) -> i32 {
  decreases settings

  last = settings - 1
  if not (0 <= last < mixed.size) { return row.base }
  mass_lost(row, mixed, lane, last) +% mixed[last][lane] *% (row.extras.get(last) else 0)
}

spec fn Vessels.state(self, lane: Lane32) -> model.State {
  model.State {
    stage: @stage[lane],
    left: @left(lane),
    dissolved: @dissolved[lane],
    withdrawn: @withdrawn[lane],
  }
}

spec fn Vessels.left(self, lane: Lane32) -> model.Step {
  model.Step { mass: @mass[lane], sink_minutes: @sink_minutes[lane] }
}

spec fn Vessels.progress(self, budget: Budget, lane: Lane32) -> model.Progress {
  model.Progress {
    stage: @stage[lane],
    left: @left(lane),
    room: budget.room[lane],
    minutes: budget.minutes[lane],
  }
}

// Where a lane ends up if it enters a stage with this budget.
spec fn Budget.goal(
  self,
  lane: Lane32,
  stage: Int,
  interval: Interval,
  rows: [Row],
  mixed: [Ints],
) -> model.Progress {
  steps = path(rows, mixed, lane)
  model.crossed(steps, interval, model.entering(steps, stage, @room[lane], @minutes[lane]))
}

spec fn Budget.is_same_in(self, lane: Lane32, other: Budget) -> Bool {
  @room[lane] == other.room[lane] and identical(@minutes[lane], other.minutes[lane])
}

// What `finish_stage` does to one lane.
spec fn Vessels.has_tried(
  self,
  lane: Lane32,
  is_wanted: Bool,
  interval: Interval,
  before: Budget,
  after: Budget,
  start: i32,
) -> Bool {
  needed = model.minutes_needed(interval, @progress(before, lane))
  room = before.room[lane] -% @mass[lane]
  if is_wanted and room >= 0 and needed <= before.minutes[lane] {
    start == @stage[lane] +% 1
      and after.room[lane] == room
      and identical(after.minutes[lane], before.minutes[lane] - needed)
  } else {
    start == stopped and after.is_same_in(lane, before)
  }
}

// Whether this is the crossing of a stage of this `mass`, by a lane that had this `room`.
spec fn Crossing.is_from(
  self,
  lane: Lane32,
  room: i32,
  has_started: Bool,
  mass: i32,
  interval: Interval,
) -> Bool {
  (first, last) = (model.pace(room, interval), model.pace(@room[lane], interval))
  sum = first + last
  has(@started, lane) == has_started
    and @room[lane] == (if has_started { room -% mass } else { room })
    and identical(@pace[lane], last)
    and identical(@above[lane], 3.0 * sum)
    and identical(@below[lane], sum * sum + 2.0 * first * last)
}

// Does for the model's curve what `agrees` does for the plain version's.
spec fn follows(
  batch: Batch,
  lane: Lane32,
  was_passing: Bool,
  steps: [model.Step],
  intervals: [Interval],
  samples: Int,
) -> Bool {
  if samples > intervals.size { return false }
  if not has(batch.passing, lane) {
    return not was_passing or any i in 0..samples { not is_inside(steps, intervals, i) }
  }

  was_passing and every i in 0..samples {
    is_inside(steps, intervals, i)
      and i < batch.released.size
      and batch.released[i][lane] == model.at_sample(steps, intervals, i).released()
  }
}

spec fn is_inside(steps: [model.Step], intervals: [Interval], sample: Int) -> Bool {
  interval = intervals.get(sample) else return false
  interval.band.low <= model.at_sample(steps, intervals, sample).released() <= interval.band.high
}

spec fn holds(mixed: [Ints], lane: Lane32, blend: Blend) -> Bool {
  mixed.size == blend.shares.size - 1
    and every setting, shares in mixed { shares[lane] == blend.shares[setting] }
}

proof fn same_path(simulator: Simulator, mixed: [Ints], lane: Lane32, trial: Trial, blend: Blend) {
  require simulator.is_for(trial), blend.shares.size == trial.settings(), holds(mixed, lane, blend)
  claim identical(path(simulator.rows, mixed, lane), model.path_of(trial.stages, blend.shares))

  prove every i, row in simulator.rows {
    mass_lost(row, mixed, lane, mixed.size)
      == i32.wrap(model.mass_lost(trial.stages[i], blend.shares, blend.shares.size))
  } by {
    same_mass(row, mixed, lane, trial.stages[i], blend, mixed.size)
  }
}

// The lanes give the last setting whatever the others leave of 100.
proof fn same_mass(
  row: Row,
  mixed: [Ints],
  lane: Lane32,
  stage: Stage,
  blend: Blend,
  settings: Int,
) {
  require row.is_for(stage),
    holds(mixed, lane, blend),
    stage.losses.size == blend.shares.size,
    0 <= settings <= mixed.size
  decreases settings

  spec taken = blend.shares[..settings].sum()
  spec lost = model.mass_lost(stage, blend.shares, settings)
  claim 0 <= lost <= taken * grains.max_loss
  claim mass_lost(row, mixed, lane, settings) == lost + (100 - taken) * stage.losses[mixed.size]

  if settings > 0 { same_mass(row, mixed, lane, stage, blend, settings - 1) }
}
