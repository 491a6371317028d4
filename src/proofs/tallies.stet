// What a tally's counts are.
part of tallies

// The ways for the settings from `setting` on to share `steps`, with at most `slots` getting any.
pub spec fn ways(ranges: [Range], step: Step, setting: Int, steps: Int, slots: Int) -> Int {
  below(ranges, step, setting, steps, slots, steps + 1)
}

// Those of them in which the first setting takes under `taken` steps.
pub spec fn below(
  ranges: [Range],
  step: Step,
  setting: Int,
  steps: Int,
  slots: Int,
  taken: Int,
) -> Int {
  decreases (ranges.size - setting, taken)
  claim result >= 0

  if taken <= 0 or steps < 0 or slots < 0 { return 0 }
  range = ranges.get(setting) else return Int(steps == 0)
  last = taken - 1
  below(ranges, step, setting, steps, slots, last)
    + if admits(range, last * step) {
      below(ranges, step, setting + 1, steps - last, slots - Int(last > 0), steps - last + 1)
    } else {
      0
    }
}

pub spec fn admits(range: Range, share: Int) -> Bool {
  share == 0 or range.least <= share <= range.most
}

spec fn Level.is_for(self, ranges: [Range], step: Step, setting: Int, start: Rest) -> Bool {
  0 <= setting < ranges.size
    and @takes(ranges[setting], step)
    and are_totals(@later, ranges, step, setting + 1, start)
}

spec fn Level.takes(self, range: Range, step: Step) -> Bool {
  @fewest >= 1
    and every taken in 1..101 { admits(range, taken * step) == (@fewest <= taken <= @most) }
}

// Whether these are the running totals of the ways for the settings from `setting` on.
spec fn are_totals(
  rows: [List<Int>],
  ranges: [Range],
  step: Step,
  setting: Int,
  start: Rest,
) -> Bool {
  rows.size == start.slots + 1 and every slots, row in rows {
    row.size == start.steps + 2 and every steps in 0..start.steps + 1 {
      row[steps + 1] - row[steps] == ways(ranges, step, setting, steps, slots)
    }
  }
}
