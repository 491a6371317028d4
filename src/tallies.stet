// Counts the ways to finish a blend within the limits. A grid numbers its blends by these counts,
// so a sweep never meets the others, however many there are.
part proofs/tallies

import ./blends { Share, Step }
import ./limits { Limits, Range }

// What the first shares of a blend leave. The settings from `setting` on have to share `steps`
// steps of the grid, and at most `slots` of them may get any.
pub data Rest { setting: Int, steps: Int, slots: Int }

// Returns what's left once the next setting has taken some steps.
pub fn Rest.after(self, taken: Int) -> Rest {
  Rest { setting: @setting + 1, steps: @steps - taken, slots: @slots - Int(taken > 0) }
}

// `start` is what there is to share before any setting has had its turn.
pub type Tally {
  pub readonly limits: Limits,
  pub readonly step: Step,
  pub readonly start: Rest,
  levels: List<Level>,
}
  claim @start.setting == 0 and @start.steps == 100 / @step
  claim @start.slots == min(@limits.max_settings, @start.steps)
  claim @levels.size == @limits.ranges.size
  claim every setting, level in @levels { level.is_for(@limits.ranges, @step, setting, @start) }

// A blend's number is a Size, and this is the largest of those.
pub const most_blends = 1 << 56

// Any larger count is kept as this, so that 101 of them still fit in an Int. Even a small grid can
// have such counts, for a rest that none of its blends leaves.
const too_many = most_blends + 1

// A setting, which takes either no steps, or from `fewest` to `most`. `later[slots][steps]` totals
// the counts of ways for the settings after it to share each number of steps under `steps`.
type Level { fewest: Share, most: Share, later: List<List<Int>> }

// Returns none if the limits allow too many blends to number.
pub fn Tally.new(take limits: Limits, step: Step) -> Tally? {
  claim (result is none) == (blend_count(old limits, step) > most_blends)
  claim if result is some(tally) { tally.limits == old limits and tally.step == step }

  steps = 100 / step
  start = Rest { setting: 0, steps, slots: min(limits.max_settings, steps) }

  // After the last setting, the only thing that can be shared is nothing.
  var later = List.filled(start.slots + 1, List.filled_by(steps + 2, fewer => Int(fewer > 0)))
  var levels = List<Level>()
  for setting, range in reverse limits.ranges {
    invariant are_totals(later, limits.ranges, step, setting, start)
    invariant ways(limits.ranges, step, setting, steps, start.slots) < too_many
    invariant levels.size == limits.ranges.size - setting
    invariant every i, level in levels {
      level.is_for(limits.ranges, step, limits.ranges.size - 1 - i, start)
    }

    level = Level.new(range, step, later)
    later = List.filled_by(start.slots + 1, slots => level.running_totals(steps, slots))
    prove every slots in 0..start.slots + 1 {
      every shared in 0..steps + 1 {
        capped(level.below(shared, slots, shared + 1))
          == capped(ways(limits.ranges, step, setting, shared, slots))
      }
    } by {
      level_counts(level, limits.ranges, step, setting, start, shared, slots, shared + 1)
    }

    // The earlier settings may always take nothing, so they can only add to this count.
    if level.ways_below(steps, start.slots, steps + 1) >= too_many {
      proof more_settings(limits.ranges, step, setting, steps, start.slots)
      return none
    }

    levels.push(level)
  }

  levels.reverse()
  Tally { limits, step, start, levels }
}

fn Level.new(range: Range, step: Step, take later: List<List<Int>>) -> Level {
  claim result.takes(range, step) and result.later == old later

  Level { fewest: max(range.least.ceil_div(step), 1), most: range.most / step, later }
}

fn Level.running_totals(self, most_steps: Int, slots: Int) -> List<Int> {
  require most_steps >= 0
  claim result.size == most_steps + 2
  claim every steps in 0..most_steps + 1 {
    result[steps + 1] - result[steps] == capped(@below(steps, slots, steps + 1))
  }

  var totals: List<Int> = [0]
  for steps in 0..most_steps + 1 {
    totals.push(totals[steps] + min(@ways_below(steps, slots, steps + 1), too_many))
  }

  totals
}

// Returns the number of ways to share the rest in which the next setting takes under `taken` steps.
// That fits a Size if some blend leaves this rest.
pub inline fn Tally.ways_below(self, rest: Rest, taken: Int) -> Size {
  claim result == below(@limits.ranges, @step, rest.setting, rest.steps, rest.slots, taken)

  proof if 0 <= rest.setting < @levels.size {
    level_counts(
      @levels[rest.setting],
      @limits.ranges,
      @step,
      rest.setting,
      @start,
      rest.steps,
      rest.slots,
      taken,
    )
  }

  @levels[rest.setting].ways_below(rest.steps, rest.slots, taken)
}

inline fn Level.ways_below(self, steps: Int, slots: Int, taken: Int) -> Int {
  claim result == @below(steps, slots, taken)
  claim if taken > 0 {
    0 <= slots < @later.size and 0 <= steps < @later[slots].size - 1
  }

  if taken <= 0 { return 0 }
  with_none = @later[slots][steps + 1] - @later[slots][steps]
  most = min(@most, min(taken - 1, steps))
  if slots == 0 or most < @fewest { return with_none }
  with_none + @later[slots - 1][steps - @fewest + 1] - @later[slots - 1][steps - most]
}

// Returns the number of ways to share the rest in which the next setting takes just `taken` steps.
// A screen asks this for each part of a family, and it reads half as much as `ways_below`.
pub inline fn Tally.ways_taking(self, rest: Rest, taken: Int) -> Size {
  require 0 <= taken <= rest.steps
  claim result
    == below(@limits.ranges, @step, rest.setting, rest.steps, rest.slots, taken + 1)
      - below(@limits.ranges, @step, rest.setting, rest.steps, rest.slots, taken)

  level = @levels[rest.setting]
  left = rest.after(taken)
  if left.slots < 0 or not (taken == 0 or level.fewest <= taken <= level.most) { return 0 }
  totals = level.later[left.slots]
  totals[left.steps + 1] - totals[left.steps]
}

// Returns how many steps the next setting takes in one way to share the rest. The ways are numbered
// from 0, in dictionary order.
pub fn Tally.taken_in(self, rest: Rest, way: Size) -> Int {
  proved require way < ways(@limits.ranges, @step, rest.setting, rest.steps, rest.slots)
  claim 0 <= result <= rest.steps
  claim below(@limits.ranges, @step, rest.setting, rest.steps, rest.slots, result) <= way
  claim way < below(@limits.ranges, @step, rest.setting, rest.steps, rest.slots, result + 1)

  var low = 0, high = rest.steps + 1
  while low + 1 < high {
    middle = (low + high) / 2
    if @ways_below(rest, middle) <= way { low = middle } else { high = middle }
  }

  low
}

// Returns an allowed blend's number, given the steps that each setting takes in it. That's the
// total of each setting's `ways_below`, less the tests that an allowed blend doesn't need. They
// would slow down a sweep in which millions of blends tie, since it numbers them all.
pub inline fn Tally.number(self, steps_of: fn(Size) -> Share) -> Size {
  var number = 0, steps = Share(@start.steps), slots = Share(@start.slots)
  for setting, level in @levels[..@levels.size - 1] {
    taken = steps_of(setting)
    if taken == 0 { continue }
    (if_none, if_some) = (level.later[slots], level.later[slots - 1])
    number += if_none[steps + 1] - if_none[steps]
    number += if_some[steps - level.fewest + 1] - if_some[steps - taken + 1]
    steps -= taken
    slots -= 1
  }

  number
}
