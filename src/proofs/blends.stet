// Why a grid's numbering meets each blend once.
part of blends

// The ways to deal out `steps` among `settings`. Either the first gets none, or it gets one and the
// rest are dealt again.
pub spec fn splits(steps: Int, settings: Int) -> Int {
  decreases max(steps, 0) + max(settings, 0)
  claim result >= 1

  if steps <= 0 or settings <= 1 {
    1
  } else {
    splits(steps, settings - 1) + splits(steps - 1, settings)
  }
}

// The steps that the settings before this one leave.
pub spec fn steps_left(shares: [Share], step: Step, setting: Int) -> Int {
  decreases setting

  if setting <= 0 { return 100 / step }
  steps_left(shares, step, setting - 1) - (shares.get(setting - 1) else 0) / step
}

// Counts the blends that come before all those which have the same first `settings` shares.
pub spec fn place(shares: [Share], step: Step, settings: Int) -> Int {
  decreases settings

  if settings <= 0 { return 0 }
  free = shares.size - settings + 1
  place(shares, step, settings - 1)
    + splits(steps_left(shares, step, settings - 1), free)
    - splits(steps_left(shares, step, settings), free)
}

spec fn is_on_grid(shares: [Share], step: Step) -> Bool {
  shares.sum() == 100 and every share in shares { share % step == 0 }
}

pub proof fn whole_steps(steps: Int, step: Int) {
  require steps >= 0, step > 0
  claim steps * step / step == steps and steps * step % step == 0
}

pub proof fn one_step_fewer(steps: Int, settings: Int) {
  require steps >= 1, settings >= 1
  decreases steps + settings
  claim splits(steps, settings) * steps == splits(steps - 1, settings) * (steps + settings - 1)
  claim splits(steps, settings) * steps / (steps + settings - 1) == splits(steps - 1, settings)

  if settings > 1 {
    one_step_fewer(steps, settings - 1)
    if steps > 1 { one_step_fewer(steps - 1, settings) }
  }
}

proof fn swapped(a: Int, b: Int) {
  decreases max(a, 0) + max(b, 0)
  claim splits(a, b + 1) == splits(b, a + 1)

  if a > 0 and b > 0 {
    swapped(a - 1, b)
    swapped(a, b - 1)
  }
}

proof fn more_steps(fewer: Int, more: Int, settings: Int) {
  require fewer <= more
  decreases more - fewer
  claim splits(fewer, settings) <= splits(more, settings)

  if fewer < more { more_steps(fewer, more - 1, settings) }
}

proof fn same_start(a: [Share], b: [Share], step: Step, settings: Int) {
  require a.size == b.size, 0 <= settings <= a.size, every i in 0..settings { a[i] == b[i] }
  decreases settings
  claim steps_left(a, step, settings) == steps_left(b, step, settings)
  claim place(a, step, settings) == place(b, step, settings)

  if settings > 0 { same_start(a, b, step, settings - 1) }
}

proof fn what_is_left(shares: [Share], step: Step, setting: Int) {
  require is_on_grid(shares, step), 0 <= setting <= shares.size
  decreases setting
  claim steps_left(shares, step, setting) * step == shares[setting..].sum()
  claim steps_left(shares, step, setting) >= 0

  if setting > 0 { what_is_left(shares, step, setting - 1) }
}

// A blend's number is among those of the blends that start as it does.
proof fn place_range(shares: [Share], step: Step, settings: Int) {
  require is_on_grid(shares, step), 0 <= settings <= shares.size
  decreases shares.size - settings

  spec into = place(shares, step, shares.size) - place(shares, step, settings)
  claim 0 <= into < splits(steps_left(shares, step, settings), shares.size - settings)

  if settings < shares.size {
    place_range(shares, step, settings + 1)
    more_steps(
      steps_left(shares, step, settings + 1),
      steps_left(shares, step, settings),
      shares.size - settings,
    )
  }
}

proof fn earlier_place(a: [Share], b: [Share], step: Step, setting: Int) {
  require is_on_grid(a, step), is_on_grid(b, step), 0 <= setting < a.size == b.size
  require a[setting] < b[setting], every i in 0..setting { a[i] == b[i] }
  claim place(a, step, a.size) < place(b, step, b.size)

  same_start(a, b, step, setting)
  what_is_left(a, step, setting + 1)
  what_is_left(b, step, setting + 1)
  place_range(a, step, setting + 1)
  place_range(b, step, setting + 1)
  more_steps(
    steps_left(b, step, setting + 1),
    steps_left(a, step, setting + 1) - 1,
    a.size - setting,
  )
}

proof fn same_place(a: [Share], b: [Share], step: Step, setting: Int) {
  require is_on_grid(a, step), is_on_grid(b, step), 0 <= setting <= a.size == b.size
  require place(a, step, a.size) == place(b, step, b.size), every i in 0..setting { a[i] == b[i] }
  decreases a.size - setting
  claim a == b

  if setting < a.size {
    if a[setting] < b[setting] { earlier_place(a, b, step, setting) }
    if b[setting] < a[setting] { earlier_place(b, a, step, setting) }
    same_place(a, b, step, setting + 1)
  }
}

// `a` is the last blend that starts as it does before `giver`, and `b` is the first of the next.
proof fn next_place(a: [Share], b: [Share], step: Step, giver: Int) {
  require is_on_grid(a, step), b.sum() == 100, 0 < giver < a.size == b.size
  require every i in 0..giver - 1 { a[i] == b[i] }
  require b[giver - 1] == a[giver - 1] + step, b[b.size - 1] == a[giver] - step
  require (every i in giver + 1..a.size { a[i] == 0 }), (every i in giver..b.size - 1 { b[i] == 0 })
  claim is_on_grid(b, step) and place(b, step, b.size) == place(a, step, a.size) + 1

  whole_steps(a[giver - 1] / step + 1, step)
  prove b[giver - 1] == (a[giver - 1] / step + 1) * step
    and b[b.size - 1] == (a[giver] / step - 1) * step
  same_start(a, b, step, giver - 1)
  what_is_left(a, step, giver + 1)
  prove steps_left(a, step, giver + 1) == 0
  place_range(a, step, giver + 1)
  takes_none(b, step, giver)
}

proof fn takes_none(shares: [Share], step: Step, setting: Int) {
  require 0 <= setting < shares.size, every i in setting..shares.size - 1 { shares[i] == 0 }
  decreases shares.size - setting
  claim place(shares, step, shares.size) == place(shares, step, setting)

  if setting + 1 < shares.size { takes_none(shares, step, setting + 1) }
}
