// The plain version, which simulates one blend at a time. It says what the right answers are.
// model.stet and lanes.stet copy its arithmetic, and rounding.stet counts its roundings, so change
// them together.
import ./blends { Blend, Grid }
import ./grains { Mass, Stage }
import ./ledgers { Ledger }
import ./model
import ./trials { Interval, Pass, Trial }

// `mass` and `sink_minutes` are what's left of the stage that the grains are in.
type Vessel { ledger: Ledger, stage: Size, mass: Mass, sink_minutes: F32 }

// Returns the blends numbered `first..end` that pass, in order.
pub fn passes(trial: Trial, grid: Grid, first: Size, end: Size) -> List<Pass> {
  require first <= end <= grid.size, grid.settings == trial.settings()

  claim every pass in result {
    first <= pass.number < end and stays_in_bands(trial, curve(trial, grid.blend(pass.number)))
  }

  claim every number in first..end {
    if stays_in_bands(trial, curve(trial, grid.blend(number))) {
      any pass in result { pass.number == number }
    }
  }

  claim every pass in result {
    pass.gap == gap(trial, curve(trial, grid.blend(pass.number)))
  }

  claim every pass in result {
    pass.squares == squares(trial, curve(trial, grid.blend(pass.number)))
  }

  // None is listed twice.
  claim every i in 1..result.size { result[i - 1].number < result[i].number }

  var found = List<Pass>()
  for number in first..end {
    ledgers = curve(trial, grid.blend(number))
    if is_accepted(trial, ledgers) {
      found.push(Pass { number, gap: gap(trial, ledgers), squares: squares(trial, ledgers) })
    }
  }

  found
}

pub spec fn stays_in_bands(trial: Trial, ledgers: [Ledger]) -> Bool {
  ledgers.size == trial.intervals.size and every i, interval in trial.intervals {
    interval.band.low <= grains.dose - ledgers[i].solid <= interval.band.high
  }
}

pub fn is_accepted(trial: Trial, ledgers: [Ledger]) -> Bool {
  require ledgers.size == trial.intervals.size
  claim result == stays_in_bands(trial, ledgers)

  every i, interval in trial.intervals { interval.band.place(ledgers[i].released()) is :inside }
}

// Returns the furthest that a curve gets from the reference.
pub fn gap(trial: Trial, ledgers: [Ledger]) -> Mass {
  claim every i, interval in trial.intervals {
    (grains.dose - ledgers[i].solid - interval.band.reference).abs() <= result
  }

  claim any i, interval in trial.intervals {
    (grains.dose - ledgers[i].solid - interval.band.reference).abs() == result
  }

  var widest: Mass = 0
  for i, interval in trial.intervals {
    invariant (i == 0 and widest == 0) or any j in 0..i {
      (grains.dose - ledgers[j].solid - trial.intervals[j].band.reference).abs() == widest
    }

    widest = max(widest, (ledgers[i].released() - interval.band.reference).abs())
  }

  widest
}

// Returns the sum of a curve's squared distances from the reference.
pub fn squares(trial: Trial, ledgers: [Ledger]) -> i128 {
  claim result == range_list(0, trial.intervals.size).sum(i => {
    miss = grains.dose - ledgers[i].solid - trial.intervals[i].band.reference
    miss * miss
  })

  var total: i128 = 0
  for i, interval in trial.intervals {
    distance = ledgers[i].released() - interval.band.reference
    total += distance * distance
  }

  total
}

// Returns where the dose is at each sampling time, just before the sample is withdrawn.
pub fn curve(trial: Trial, blend: Blend) -> List<Ledger> {
  claim result.size == trial.intervals.size

  // The curve never falls, and it only rises if the liquid can hold what dissolves.
  claim every i in 0..result.size { result[i].solid <= solid_before(result, i) }
  claim every i in 0..result.size {
    result[i].dissolved <= trial.intervals[i].capacity or result[i].solid == solid_before(result, i)
  }

  claim every i, ledger in result {
    model.records(
      ledger,
      model.at_sample(model.path_of(trial.stages, blend.shares), trial.intervals, i),
    )
  }

  spec path = model.path_of(trial.stages, blend.shares)
  var ledgers = List<Ledger>()
  var vessel = Vessel { ledger: Ledger.new(), stage: 0, mass: 0, sink_minutes: 0.0 }
  vessel.enter(0, trial.stages, blend)
  for at, interval in trial.intervals {
    invariant ledgers.size == at and vessel.ledger.solid == solid_before(ledgers, at)
    invariant identical(vessel.state(), model.after_samples(path, trial.intervals, at))

    vessel.stir(interval, trial.stages, blend)
    ledgers.push(vessel.ledger)
    vessel.ledger.withdraw(rounded_down(F64(vessel.ledger.dissolved) * interval.sampled))
  }

  ledgers
}

spec fn solid_before(ledgers: [Ledger], sample: Int) -> Int {
  if sample == 0 { grains.dose } else { ledgers[sample - 1].solid }
}

spec fn Vessel.state(self) -> model.State {
  model.State {
    stage: @stage,
    left: @left(),
    dissolved: i32(@ledger.dissolved),
    withdrawn: i32(@ledger.withdrawn),
  }
}

spec fn Vessel.left(self) -> model.Step {
  model.Step { mass: i32(@mass), sink_minutes: @sink_minutes }
}

spec fn Vessel.progress(self, interval: Interval, minutes: F32) -> model.Progress {
  model.Progress { stage: @stage, left: @left(), room: i32(@room(interval)), minutes }
}

fn Vessel.enter(edit self, stage: Size, stages: [Stage], blend: Blend) {
  claim @stage == stage and stage < stages.size and identical(@ledger, old @ledger)
  claim identical(@left(), model.step_at(model.path_of(stages, blend.shares), stage))

  @stage = stage
  @sink_minutes = stages[stage].sink_minutes
  @mass = 0
  for setting, share in blend.shares {
    invariant @mass == model.mass_lost(stages[stage], blend.shares, setting)

    @mass += share * stages[stage].losses[setting]
  }
}

// Goes through as many whole stages as there's time and room for, and then part of the next.
fn Vessel.stir(edit self, interval: Interval, stages: [Stage], blend: Blend) {
  claim @ledger.solid <= old @ledger.solid
  claim @ledger.dissolved <= interval.capacity or @ledger == old @ledger
  claim identical(
    @state(),
    model.stirred(model.path_of(stages, blend.shares), interval, (old self).state()),
  )

  spec path = model.path_of(stages, blend.shares)
  spec goal = model.crossed(path, interval, model.started(interval, @state()))
  var minutes = interval.minutes
  while @mass <= @room(interval) and @minutes_to_finish(interval) <= minutes {
    invariant identical(model.crossed(path, interval, @progress(interval, minutes)), goal)
    invariant @ledger.dissolved + @room(interval)
      == old @ledger.dissolved + (old self).room(interval)

    minutes -= @minutes_to_finish(interval)
    @ledger.dissolve(@mass)
    @enter(@stage + 1, stages, blend)
  }

  prove identical(@progress(interval, minutes), goal)
  done = @part_done_in(minutes, interval)
  mass = min(rounded_down(done * F32(@mass)), @room(interval))
  @ledger.dissolve(mass)
  @mass -= mass
  @sink_minutes *= 1.0 - done
}

// If a sample isn't replaced, rounding can leave the liquid a unit above its new capacity.
fn Vessel.room(self, interval: Interval) -> Mass { max(interval.capacity - @ledger.dissolved, 0) }

// How fast grains shrink, from 1 in fresh liquid to 0 in saturated liquid.
fn pace(room: Mass, interval: Interval) -> F32 {
  F32(room) * interval.pace_per_mass + interval.pace_at_capacity
}

// The pace falls in a straight line through a stage, and this integrates 1 / pace by the two-point
// Gauss rule. In saturated liquid it may be NaN, which no time is enough for.
fn Vessel.minutes_to_finish(self, interval: Interval) -> F32 {
  first = pace(@room(interval), interval)
  last = pace(@room(interval) - @mass, interval)
  sum = first + last
  @sink_minutes * (3.0 * sum / (sum * sum + 2.0 * first * last))
}

// Solves the rule of `minutes_to_finish` for the fraction of the stage that takes `minutes`.
fn Vessel.part_done_in(self, minutes: F32, interval: Interval) -> F32 {
  needed = @sink_minutes / minutes            // The steady pace that would just finish the stage.
  fall = F32(@mass) * interval.pace_per_mass  // What finishing it would take off the pace.
  drag = 0.5 * (needed + fall + (needed * needed + fall * fall / 3.0).sqrt())

  // Dividing by `fall` gives the point at which the liquid is saturated.
  done = pace(@room(interval), interval) / if drag < fall { fall } else { drag }

  // A stage that takes no time gives 0 / 0, and is done too.
  if done < 1.0 { done } else { 1.0 }
}

fn rounded_down(mass: F64) -> Mass {
  claim result == mass.to_int_clamped(0, grains.dose) and result == mass.to_int_clamped(0, 1 << 30)

  Mass(mass.floor().to_int() else panic("a mass is finite"))
}
