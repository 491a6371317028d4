// What a tally's counts are.
part of tallies

// How many blends keep the limits, and have shares that are multiples of `step`.
pub spec fn blend_count(limits: Limits, step: Step) -> Int {
  ways(limits.ranges, step, 0, 100 / step, min(limits.max_settings, 100 / step))
}

// The ways for the settings from `setting` on to share `steps`, with at most `slots` getting any.
pub spec fn ways(ranges: [Range], step: Step, setting: Int, steps: Int, slots: Int) -> Int {
  below(ranges, step, setting, steps, slots, steps + 1)
}

// Those of them in which the first setting takes under `taken` steps.
pub spec fn below(
  ranges: [Range],
  step: Step,
  setting: Int,
  steps: Int,
  slots: Int,
  taken: Int,
) -> Int {
  decreases (ranges.size - setting, taken)
  claim result >= 0

  if taken <= 0 or steps < 0 or slots < 0 { return 0 }
  range = ranges.get(setting) else return Int(steps == 0)
  last = taken - 1
  below(ranges, step, setting, steps, slots, last)
    + if admits(range, last * step) {
      below(ranges, step, setting + 1, steps - last, slots - Int(last > 0), steps - last + 1)
    } else {
      0
    }
}

pub spec fn admits(range: Range, share: Int) -> Bool {
  share == 0 or range.least <= share <= range.most
}

spec fn Level.is_for(self, ranges: [Range], step: Step, setting: Int, start: Rest) -> Bool {
  0 <= setting < ranges.size
    and @takes(ranges[setting], step)
    and are_totals(@later, ranges, step, setting + 1, start)
}

spec fn Level.takes(self, range: Range, step: Step) -> Bool {
  @fewest >= 1
    and every taken in 1..101 { admits(range, taken * step) == (@fewest <= taken <= @most) }
}

spec fn capped(count: Int) -> Int { min(count, too_many) }

// Whether these are the running totals of the ways for the settings from `setting` on.
spec fn are_totals(
  rows: [List<Int>],
  ranges: [Range],
  step: Step,
  setting: Int,
  start: Rest,
) -> Bool {
  rows.size == start.slots + 1 and every slots, row in rows {
    row.size == start.steps + 2 and every steps in 0..start.steps + 1 {
      row[steps + 1] - row[steps] == capped(ways(ranges, step, setting, steps, slots))
    }
  }
}

// What a level's totals say that `below` is.
spec fn Level.below(self, steps: Int, slots: Int, taken: Int) -> Int {
  if taken <= 0 { return 0 }
  most = min(@most, min(taken - 1, steps))
  @total(slots, steps + 1)
    - @total(slots, steps)
    + if slots > 0 and most >= @fewest {
      @total(slots - 1, steps - @fewest + 1) - @total(slots - 1, steps - most)
    } else {
      0
    }
}

spec fn Level.total(self, slots: Int, steps: Int) -> Int {
  if @later.get(slots) is some(row) { row.get(steps) else 0 } else { 0 }
}

proof fn level_counts(
  level: Level,
  ranges: [Range],
  step: Step,
  setting: Int,
  start: Rest,
  steps: Int,
  slots: Int,
  taken: Int,
) {
  require level.is_for(ranges, step, setting, start), start.steps <= 100
  decreases taken
  claim if 0 <= steps <= start.steps and 0 <= slots <= start.slots {
    capped(level.below(steps, slots, taken))
      == capped(below(ranges, step, setting, steps, slots, taken))
  }

  if taken > 1 {
    level_counts(level, ranges, step, setting, start, steps, slots, taken - 1)
  }
}

pub proof fn more_taken(
  ranges: [Range],
  step: Step,
  setting: Int,
  steps: Int,
  slots: Int,
  fewer: Int,
  more: Int,
) {
  require fewer <= more
  decreases more - fewer
  claim below(ranges, step, setting, steps, slots, fewer)
    <= below(ranges, step, setting, steps, slots, more)

  if fewer < more {
    more_taken(ranges, step, setting, steps, slots, fewer, more - 1)
  }
}

proof fn more_settings(ranges: [Range], step: Step, setting: Int, steps: Int, slots: Int) {
  require 0 <= setting <= ranges.size
  decreases setting
  claim ways(ranges, step, setting, steps, slots) <= ways(ranges, step, 0, steps, slots)

  if setting > 0 {
    more_settings(ranges, step, setting - 1, steps, slots)
    if steps >= 0 {
      more_taken(ranges, step, setting - 1, steps, slots, 1, steps + 1)
    }
  }
}

pub proof fn last_takes_all(ranges: [Range], step: Step, steps: Int, slots: Int, taken: Int) {
  require ranges.size > 0, taken <= steps
  decreases taken
  claim below(ranges, step, ranges.size - 1, steps, slots, taken) == 0

  if taken > 0 { last_takes_all(ranges, step, steps, slots, taken - 1) }
}
