// Counts the ways to finish a blend within the limits. A grid numbers its blends by these counts,
// so a sweep never meets the others, however many there are.
part proofs/tallies

import ./blends { Share, Step }
import ./limits { Limits, Range }

// What the first shares of a blend leave. The settings from `setting` on have to share `steps`
// steps of the grid, and at most `slots` of them may get any.
pub data Rest { setting: Int, steps: Int, slots: Int }

// Returns what's left once the next setting has taken some steps.
pub fn Rest.after(self, taken: Int) -> Rest {
  Rest { setting: @setting + 1, steps: @steps - taken, slots: @slots - Int(taken > 0) }
}

// `start` is what there is to share before any setting has had its turn.
pub type Tally {
  pub readonly limits: Limits,
  pub readonly step: Step,
  pub readonly start: Rest,
  levels: List<Level>,
}
  claim @start.setting == 0 and @start.steps == 100 / @step
  claim @start.slots == min(@limits.max_settings, @start.steps)
  claim @levels.size == @limits.ranges.size
  claim every setting, level in @levels { level.is_for(@limits.ranges, @step, setting, @start) }

// A setting, which takes either no steps, or from `fewest` to `most`. `later[slots][steps]` is the
// number of ways for the settings after it to share fewer than `steps` steps.
type Level { fewest: Share, most: Share, later: List<List<Int>> }

pub fn Tally.new(take limits: Limits, step: Step) -> Tally {
  steps = 100 / step
  slots = min(limits.max_settings, steps)

  // After the last setting, the only thing that can be shared is nothing.
  var later = List.filled(slots + 1, List.filled_by(steps + 2, fewer => Int(fewer > 0)))
  var levels = List<Level>()
  for range in reverse limits.ranges {
    level = Level.new(range, step, later)
    later = List.filled_by(slots + 1, left => level.running_totals(steps, left))
    levels.push(level)
  }

  levels.reverse()
  Tally { limits, step, start: Rest { setting: 0, steps, slots }, levels }
}

fn Level.new(range: Range, step: Step, take later: List<List<Int>>) -> Level {
  Level { fewest: max(range.least.ceil_div(step), 1), most: range.most / step, later }
}

fn Level.running_totals(self, most_steps: Int, slots: Int) -> List<Int> {
  var totals: List<Int> = [0]
  for steps in 0..most_steps + 1 {
    totals.push(totals[steps] + @ways_below(steps, slots, steps + 1))
  }

  totals
}

// Returns the number of ways to share the rest in which the next setting takes under `taken` steps.
pub fn Tally.ways_below(self, rest: Rest, taken: Int) -> Size {
  @levels[rest.setting].ways_below(rest.steps, rest.slots, taken)
}

fn Level.ways_below(self, steps: Int, slots: Int, taken: Int) -> Int {
  if taken <= 0 { return 0 }
  with_none = @later[slots][steps + 1] - @later[slots][steps]
  most = min(@most, min(taken - 1, steps))
  if slots == 0 or most < @fewest { return with_none }
  with_none + @later[slots - 1][steps - @fewest + 1] - @later[slots - 1][steps - most]
}

// Returns how many steps the next setting takes in one way to share the rest. The ways are numbered
// from 0, in dictionary order.
pub fn Tally.taken_in(self, rest: Rest, way: Size) -> Int {
  var low = 0, high = rest.steps + 1
  while low + 1 < high {
    middle = (low + high) / 2
    if @ways_below(rest, middle) <= way { low = middle } else { high = middle }
  }

  low
}
