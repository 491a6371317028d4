// Why a grid's numbering meets each blend once.
part of blends

// The ways to deal out `steps` among `settings`. Either the first gets none, or it gets one and the
// rest are dealt again.
pub spec fn splits(steps: Int, settings: Int) -> Int {
  decreases max(steps, 0) + max(settings, 0)
  claim result >= 1

  if steps <= 0 or settings <= 1 {
    1
  } else {
    splits(steps, settings - 1) + splits(steps - 1, settings)
  }
}

// The steps that the settings before this one leave.
pub spec fn steps_left(shares: [Share], step: Step, setting: Int) -> Int {
  decreases setting

  if setting <= 0 { return 100 / step }
  steps_left(shares, step, setting - 1) - (shares.get(setting - 1) else 0) / step
}

// How many more settings may get a share, after those before this one.
pub spec fn slots_left(tally: Tally, shares: [Share], setting: Int) -> Int {
  decreases setting

  if setting <= 0 { return tally.start.slots }
  slots_left(tally, shares, setting - 1) - Int((shares.get(setting - 1) else 0) > 0)
}

// Counts the blends that have the same shares before this setting, and give it under `taken` steps.
pub spec fn below(tally: Tally, shares: [Share], setting: Int, taken: Int) -> Int {
  (steps, slots) = (steps_left(shares, tally.step, setting), slots_left(tally, shares, setting))
  tallies.below(tally.limits.ranges, tally.step, setting, steps, slots, taken)
}

spec fn family_size(tally: Tally, shares: [Share], setting: Int) -> Int {
  below(tally, shares, setting, steps_left(shares, tally.step, setting) + 1)
}

// Counts the blends that come before all those which have the same first `settings` shares.
pub spec fn place(tally: Tally, shares: [Share], settings: Int) -> Int {
  decreases settings

  if settings <= 0 { return 0 }
  last = settings - 1
  place(tally, shares, last) + below(tally, shares, last, (shares.get(last) else 0) / tally.step)
}

spec fn is_on_grid(tally: Tally, shares: [Share]) -> Bool {
  shares.sum() == 100
    and tally.limits.are_kept_by(shares)
    and every share in shares { share % tally.step == 0 }
}

pub proof fn whole_steps(steps: Int, step: Int) {
  require steps >= 0, step > 0
  claim steps * step / step == steps and steps * step % step == 0
}

pub proof fn one_step_fewer(steps: Int, settings: Int) {
  require steps >= 1, settings >= 1
  decreases steps + settings
  claim splits(steps, settings) * steps == splits(steps - 1, settings) * (steps + settings - 1)
  claim splits(steps, settings) * steps / (steps + settings - 1) == splits(steps - 1, settings)

  if settings > 1 {
    one_step_fewer(steps, settings - 1)
    if steps > 1 { one_step_fewer(steps - 1, settings) }
  }
}

proof fn swapped(a: Int, b: Int) {
  decreases max(a, 0) + max(b, 0)
  claim splits(a, b + 1) == splits(b, a + 1)

  if a > 0 and b > 0 {
    swapped(a - 1, b)
    swapped(a, b - 1)
  }
}

proof fn more_steps(fewer: Int, more: Int, settings: Int) {
  require fewer <= more
  decreases more - fewer
  claim splits(fewer, settings) <= splits(more, settings)

  if fewer < more { more_steps(fewer, more - 1, settings) }
}

// With no limits, a tally counts every split.
proof fn unlimited_ways(
  ranges: [Range],
  step: Step,
  setting: Int,
  steps: Int,
  slots: Int,
  taken: Int,
) {
  require every range in ranges { range.least == 0 and range.most == 100 }
  require 0 <= setting < ranges.size, steps >= 0, steps * step <= 100, 0 <= taken <= steps + 1
  require slots >= min(ranges.size - setting, steps)
  decreases (ranges.size - setting, taken)

  spec free = ranges.size - setting
  claim tallies.below(ranges, step, setting, steps, slots, taken)
    == splits(steps, free) - if taken <= steps { splits(steps - taken, free) } else { 0 }

  if taken > 0 {
    last = taken - 1
    unlimited_ways(ranges, step, setting, steps, slots, last)
    if free > 1 {
      unlimited_ways(
        ranges,
        step,
        setting + 1,
        steps - last,
        slots - Int(last > 0),
        steps - last + 1,
      )
    }
  }
}

proof fn same_start(tally: Tally, a: [Share], b: [Share], settings: Int) {
  require a.size == b.size, 0 <= settings <= a.size, every i in 0..settings { a[i] == b[i] }
  decreases settings
  claim steps_left(a, tally.step, settings) == steps_left(b, tally.step, settings)
  claim slots_left(tally, a, settings) == slots_left(tally, b, settings)
  claim place(tally, a, settings) == place(tally, b, settings)

  if settings > 0 { same_start(tally, a, b, settings - 1) }
}

proof fn what_is_left(tally: Tally, shares: [Share], setting: Int) {
  require is_on_grid(tally, shares), 0 <= setting <= shares.size
  decreases setting

  spec steps = steps_left(shares, tally.step, setting)
  claim steps * tally.step == shares[setting..].sum() and steps >= 0
  claim slots_left(tally, shares, setting)
    >= min(shares[setting..].count(share => share > 0), steps)

  if setting > 0 { what_is_left(tally, shares, setting - 1) }
}

// The blends that start as this one does, up to and including a setting, are a stretch of those
// that do before it.
proof fn inner_family(tally: Tally, shares: [Share], setting: Int) {
  require is_on_grid(tally, shares), 0 <= setting < shares.size

  spec taken = shares[setting] / tally.step
  claim below(tally, shares, setting, taken) + family_size(tally, shares, setting + 1)
    == below(tally, shares, setting, taken + 1)
}

proof fn more_taken(tally: Tally, shares: [Share], setting: Int, fewer: Int, more: Int) {
  require fewer <= more
  claim below(tally, shares, setting, fewer) <= below(tally, shares, setting, more)

  (steps, slots) = (steps_left(shares, tally.step, setting), slots_left(tally, shares, setting))
  tallies.more_taken(tally.limits.ranges, tally.step, setting, steps, slots, fewer, more)
}

// A blend's number is among those of the blends that start as it does.
proof fn place_range(tally: Tally, shares: [Share], settings: Int) {
  require is_on_grid(tally, shares), 0 <= settings <= shares.size
  decreases shares.size - settings

  spec into = place(tally, shares, shares.size) - place(tally, shares, settings)
  claim 0 <= into < family_size(tally, shares, settings)

  what_is_left(tally, shares, settings)
  if settings < shares.size {
    place_range(tally, shares, settings + 1)
    more_taken(
      tally,
      shares,
      settings,
      shares[settings] / tally.step + 1,
      steps_left(shares, tally.step, settings) + 1,
    )
  }
}

proof fn earlier_place(tally: Tally, a: [Share], b: [Share], setting: Int) {
  require is_on_grid(tally, a), is_on_grid(tally, b), 0 <= setting < a.size == b.size
  require a[setting] < b[setting], every i in 0..setting { a[i] == b[i] }
  claim place(tally, a, a.size) < place(tally, b, b.size)

  same_start(tally, a, b, setting)
  place_range(tally, a, setting + 1)
  place_range(tally, b, setting + 1)
  more_taken(tally, a, setting, a[setting] / tally.step + 1, b[setting] / tally.step)
}

proof fn same_place(tally: Tally, a: [Share], b: [Share], setting: Int) {
  require is_on_grid(tally, a), is_on_grid(tally, b), 0 <= setting <= a.size == b.size
  require place(tally, a, a.size) == place(tally, b, b.size), every i in 0..setting { a[i] == b[i] }
  decreases a.size - setting
  claim a == b

  if setting < a.size {
    if a[setting] < b[setting] { earlier_place(tally, a, b, setting) }
    if b[setting] < a[setting] { earlier_place(tally, b, a, setting) }
    same_place(tally, a, b, setting + 1)
  }
}

// `a` is the last blend that starts as it does before `giver`, and `b` is the first of the next.
proof fn next_place(tally: Tally, a: [Share], b: [Share], giver: Int) {
  spec step = tally.step

  require is_on_grid(tally, a),
    tally.limits.are_kept_by(b),
    b.sum() == 100,
    0 < giver < a.size == b.size
  require every i in 0..giver - 1 { a[i] == b[i] }
  require b[giver - 1] == a[giver - 1] + step, b[b.size - 1] == a[giver] - step
  require (every i in giver + 1..a.size { a[i] == 0 }), (every i in giver..b.size - 1 { b[i] == 0 })

  claim is_on_grid(tally, b) and place(tally, b, b.size) == place(tally, a, a.size) + 1

  whole_steps(a[giver - 1] / step + 1, step)
  prove b[giver - 1] == (a[giver - 1] / step + 1) * step
    and b[b.size - 1] == (a[giver] / step - 1) * step
  same_start(tally, a, b, giver - 1)
  what_is_left(tally, a, giver + 1)
  takes_all(tally, a, giver + 1)
  inner_family(tally, a, giver)
  inner_family(tally, a, giver - 1)
  takes_none(tally, b, giver)
}

// If the settings before this one take every step, no other blend starts in the same way.
proof fn takes_all(tally: Tally, shares: [Share], setting: Int) {
  require is_on_grid(tally, shares),
    0 <= setting <= shares.size,
    steps_left(shares, tally.step, setting) == 0
  decreases shares.size - setting
  claim family_size(tally, shares, setting) == 1
  claim place(tally, shares, shares.size) == place(tally, shares, setting)

  what_is_left(tally, shares, setting)
  if setting < shares.size { takes_all(tally, shares, setting + 1) }
}

proof fn takes_none(tally: Tally, shares: [Share], setting: Int) {
  require is_on_grid(tally, shares)
  require 0 <= setting < shares.size, every i in setting..shares.size - 1 { shares[i] == 0 }
  decreases shares.size - setting
  claim place(tally, shares, shares.size) == place(tally, shares, setting)

  if setting + 1 < shares.size {
    takes_none(tally, shares, setting + 1)
  } else {
    what_is_left(tally, shares, shares.size)
    (steps, slots) = (steps_left(shares, tally.step, setting), slots_left(tally, shares, setting))
    tallies.last_takes_all(
      tally.limits.ranges,
      tally.step,
      steps,
      slots,
      shares[setting] / tally.step,
    )
  }
}
