// One vessel's arithmetic, for proofs alone. plain.stet and lanes.stet are each proved to follow
// it, which is how they're proved to agree. Its masses wrap, as the lanes' do.
import ./blends { Share }
import ./grains { Stage, dose }
import ./ledgers { Ledger }
import ./trials { Interval }

// What one blend loses in a stage. A list of these, one for each stage, is the blend's *path*.
pub data Step { mass: i32, sink_minutes: F32 }

pub spec fn path_of(stages: [Stage], shares: [Share]) -> [Step] {
  stages.map(stage => Step {
    mass: i32.wrap(mass_lost(stage, shares, shares.size)),
    sink_minutes: stage.sink_minutes,
  })
}

// What the first `settings` of a blend lose in a stage.
pub spec fn mass_lost(stage: Stage, shares: [Share], settings: Int) -> Int {
  decreases settings

  last = settings - 1
  if last < 0 { return 0 }
  mass_lost(stage, shares, last) + (shares.get(last) else 0) * (stage.losses.get(last) else 0)
}

// `left` is what remains of the stage that the grains are in.
pub spec data State { stage: Int, left: Step, dissolved: i32, withdrawn: i32 }

pub spec fn State.released(self) -> i32 { @dissolved +% @withdrawn }

pub spec fn first_state(path: [Step]) -> State {
  State { stage: 0, left: step_at(path, 0), dissolved: 0, withdrawn: 0 }
}

pub spec fn records(ledger: Ledger, state: State) -> Bool {
  ledger.dissolved == state.dissolved and ledger.withdrawn == state.withdrawn
}

// Returns the state just before this sample is withdrawn.
pub spec fn at_sample(path: [Step], intervals: [Interval], sample: Int) -> State {
  require 0 <= sample < intervals.size
  decreases (sample, 1)

  stirred(path, intervals[sample], after_samples(path, intervals, sample))
}

// Returns the state just after this many samples have been withdrawn.
pub spec fn after_samples(path: [Step], intervals: [Interval], taken: Int) -> State {
  require 0 <= taken <= intervals.size
  decreases (taken, 0)

  if taken == 0 {
    return State { stage: 0, left: step_at(path, 0), dissolved: 0, withdrawn: 0 }
  }

  sampled(at_sample(path, intervals, taken - 1), intervals[taken - 1].sampled)
}

pub spec fn sampled(state: State, fraction: F64) -> State {
  mass = i32((F64(state.dissolved) * fraction).to_int_clamped(0, dose))
  State { ..state, dissolved: state.dissolved -% mass, withdrawn: state.withdrawn +% mass }
}

pub spec fn stirred(path: [Step], interval: Interval, state: State) -> State {
  first = started(interval, state)
  finished(interval, state, first.room, crossed(path, interval, first))
}

// A vessel that's partway through an interval, with `minutes` to go.
pub spec data Progress { stage: Int, left: Step, room: i32, minutes: F32 }

pub spec fn started(interval: Interval, state: State) -> Progress {
  Progress {
    stage: state.stage,
    left: state.left,
    room: max(i32(interval.capacity) -% state.dissolved, 0),
    minutes: interval.minutes,
  }
}

// Goes through as many whole stages as there's time and room for.
pub spec fn crossed(path: [Step], interval: Interval, at: Progress) -> Progress {
  decreases path.size - at.stage

  needed = minutes_needed(interval, at)
  room = at.room -% at.left.mass
  if not (at.stage < path.size and room >= 0 and needed <= at.minutes) { return at }
  crossed(path, interval, entering(path, at.stage + 1, room, at.minutes - needed))
}

pub spec fn entering(path: [Step], stage: Int, room: i32, minutes: F32) -> Progress {
  Progress { stage, left: step_at(path, stage), room, minutes }
}

pub spec fn step_at(path: [Step], stage: Int) -> Step {
  path.get(stage) else Step { mass: 0, sink_minutes: 0.0 }
}

pub spec fn minutes_needed(interval: Interval, at: Progress) -> F32 {
  (first, last) = (pace(at.room, interval), pace(at.room -% at.left.mass, interval))
  sum = first + last
  at.left.sink_minutes * (3.0 * sum / (sum * sum + 2.0 * first * last))
}

pub spec fn pace(room: i32, interval: Interval) -> F32 {
  F32(room) * interval.pace_per_mass + interval.pace_at_capacity
}

// Spends the rest of an interval, which began at `state`, on part of a stage.
pub spec fn finished(interval: Interval, state: State, first_room: i32, at: Progress) -> State {
  done = part_done(interval, at)
  mass = min(i32((done * F32(at.left.mass)).to_int_clamped(0, 1 << 30)), at.room)
  State {
    stage: at.stage,
    left: Step { mass: at.left.mass -% mass, sink_minutes: at.left.sink_minutes * (1.0 - done) },
    dissolved: state.dissolved +% (first_room -% at.room) +% mass,
    withdrawn: state.withdrawn,
  }
}

pub spec fn part_done(interval: Interval, at: Progress) -> F32 {
  needed = at.left.sink_minutes / at.minutes
  fall = F32(at.left.mass) * interval.pace_per_mass
  drag = 0.5 * (needed + fall + (needed * needed + fall * fall / 3.0).sqrt())
  reach = pace(at.room, interval) / if drag < fall { fall } else { drag }
  if reach < 1.0 { reach } else { 1.0 }
}
