// Blends of milling settings, and the numbered grid of them that a sweep covers.
part proofs/blends

import ./limits { Limits, Range }
import ./tallies { Tally, most_blends }

pub type Share = Int where 0 <= it <= 100

// What percentage of the dose comes from each milling setting, in the study's order.
pub type Blend { pub readonly shares: List<Share> }
  claim @shares.sum() == 100

pub fn Blend.of(take shares: List<Share>) -> Blend? {
  claim (result is not none) == ((old shares).sum() == 100)
  claim if result is some(blend) { blend.shares == old shares }

  if shares.sum() == 100 { Blend { shares } } else { none }
}

// Returns the blend that takes the whole dose from one setting.
pub fn Blend.unmixed(settings: Size, chosen: Size) -> Blend {
  require chosen < settings
  claim result.shares.size == settings
  claim every setting, share in result.shares {
    share == if setting == chosen { 100 } else { 0 }
  }

  var shares = List.filled(settings, Share(0))
  shares[chosen] = 100
  Blend { shares }
}

pub type Step = Int where 1 <= it <= 100 and 100 % it == 0, "must divide 100, as 1, 2, 5 and 10 do"

// All the blends whose shares are multiples of `step`, and that keep some limits. They're numbered
// from 0 in dictionary order, which with no limits is 0/0/100, 0/1/99, and so on to 100/0/0.
pub type Grid {
  pub readonly settings: Size,
  pub readonly step: Step,
  pub readonly size: Size,
  pub readonly unlimited_size: Size?,  // It's none if there would be too many to count.
  pub readonly tally: Frozen<Tally>,
} where settings > 0, ways_to_split(100 / step, settings) == unlimited_size
  claim if @unlimited_size is some(count) {
    count == splits(100 / @step, @settings)
  } else {
    splits(100 / @step, @settings) > most_blends
  }
  claim @tally.step == @step and @tally.limits.ranges.size == @settings
  claim @size
    == tallies.ways(@tally.limits.ranges, @step, 0, @tally.start.steps, @tally.start.slots)

pub spec fn Grid.has(self, blend: Blend) -> Bool {
  blend.shares.size == @settings
    and @tally.limits.are_kept_by(blend.shares)
    and every share in blend.shares { share % @step == 0 }
}

pub spec fn Grid.number(self, blend: Blend) -> Int {
  place(@tally, blend.shares, blend.shares.size)
}

// Every blend of a grid has a number, by which `blend` finds it. So a sweep of all the numbers
// meets each blend exactly once.
pub proof fn has_each_blend_once(grid: Grid, blend: Blend) {
  require grid.has(blend)
  claim 0 <= grid.number(blend) < grid.size
  claim if grid.blend(grid.number(blend)) returns found { found.shares == blend.shares }

  place_range(grid.tally, blend.shares, 0)
  if grid.blend(grid.number(blend)) returns found {
    same_place(grid.tally, found.shares, blend.shares, 0)
  }
}

pub proof fn numbers_differ(grid: Grid, a: Blend, b: Blend) {
  require grid.has(a), grid.has(b), grid.number(a) == grid.number(b)
  claim a.shares == b.shares

  same_place(grid.tally, a.shares, b.shares, 0)
}

// The numbers are in dictionary order.
pub proof fn is_in_order(grid: Grid, a: Blend, b: Blend, setting: Size) {
  require grid.has(a), grid.has(b), setting < grid.settings
  require a.shares[..setting] == b.shares[..setting], a.shares[setting] < b.shares[setting]
  claim grid.number(a) < grid.number(b)

  earlier_place(grid.tally, a.shares, b.shares, setting)
}

// Limits that are all at their defaults leave out no blend.
pub proof fn defaults_allow_all(limits: Limits, step: Step) {
  spec settings = limits.ranges.size

  require settings > 0, limits.max_settings == settings
  require every range in limits.ranges { range.least == 0 and range.most == 100 }

  claim tallies.blend_count(limits, step) == splits(100 / step, settings)
  claim every blend: Blend {
    if blend.shares.size == settings { limits.are_kept_by(blend.shares) }
  }

  unlimited_ways(limits.ranges, step, 0, 100 / step, min(settings, 100 / step), 100 / step + 1)
}

// Returns none if the limits allow too many blends to number. They may allow none.
pub fn Grid.new(take limits: Limits, step: Step) -> Grid? {
  require limits.ranges.size > 0
  claim (result is none) == (tallies.blend_count(old limits, step) > most_blends)
  claim if result is some(grid) { grid.step == step and grid.tally.limits == old limits }

  settings = limits.ranges.size
  tally = try Tally.new(limits, step)
  Grid {
    settings,
    step,
    size: tally.ways_below(tally.start, tally.start.steps + 1),
    unlimited_size: ways_to_split(100 / step, settings),
    tally: Frozen.of(tally),
  }
}

// Returns the grids whose blends are all in this one, from the smallest up to this one itself.
pub fn Grid.subgrids(self) -> List<Grid> {
  var found = List<Grid>()
  for step in reverse @step + 1..=100 {
    if step % @step != 0 or 100 % step != 0 { continue }
    found.push(Grid.new(copy @tally.limits, step) else panic("it's no larger than this grid"))
  }

  found.push(self)
  found
}

pub fn Grid.blend(self, number: Size) -> Blend {
  require number < @size
  claim @has(result) and @number(result) == number

  var shares = List.filled(@settings, Share(0)), rest = @tally.start, to_skip = number
  for setting in 0..@settings {
    invariant shares.sum() + rest.steps * @step == 100
    invariant shares.count(share => share > 0) + rest.slots == @tally.start.slots
    invariant rest.setting == setting
      and rest.steps == steps_left(shares, @step, setting)
      and rest.slots == slots_left(@tally, shares, setting)
    invariant place(@tally, shares, setting) + to_skip == number
    invariant to_skip < tallies.ways(@tally.limits.ranges, @step, setting, rest.steps, rest.slots)

    spec before = shares
    taken = @tally.taken_in(rest, to_skip)
    shares[setting] = taken * @step
    to_skip -= @tally.ways_below(rest, taken)
    rest = rest.after(taken)
    proof same_start(@tally, before, shares, setting)
  }

  Blend { shares }
}

// Turns the blend before `number` into the one that has it.
pub fn Grid.move_on(self, edit blend: Blend, number: Size) {
  @advance(edit blend)

  // Testing the limits would add a tenth to a sweep of 30 settings, so a grid with no gaps doesn't.
  has_gaps = @size != @unlimited_size
  if has_gaps and not @tally.limits.allow(blend) { blend = @blend(number) }
}

// Turns any blend but the last into the next in dictionary order, much faster than `blend` finds
// it. That one may break the limits.
fn Grid.advance(self, edit blend: Blend) {
  claim if @has(old blend) and @tally.limits.are_kept_by(blend.shares) {
    @has(blend) and @number(blend) == @number(old blend) + 1
  }

  giver = blend.shares.find_last_where(share => share > 0) else panic("a blend isn't empty")
  blend.transfer(giver, giver - 1, @step)
  blend.transfer(giver, @settings - 1, blend.shares[giver])
  proof if @has(old blend) and @tally.limits.are_kept_by(blend.shares) {
    next_place(@tally, (old blend).shares, blend.shares, giver)
  }
}

pub fn Blend.transfer(edit self, from: Int, to: Int, amount: Share) {
  claim @shares.size == old @shares.size
  claim every i, share in @shares {
    share
      == (old @shares)[i]
        + (if i == to { amount } else { 0 })
        - (if i == from { amount } else { 0 })
  }

  @shares[from] -= amount
  @shares[to] += amount
}

// Counts the ways to deal out `steps` among `settings`, which is a binomial coefficient.
fn ways_to_split(steps: Share, settings: Size) -> Size? {
  claim if settings > 0 and result is some(ways) { ways == splits(steps, settings) }
  claim if result is none { splits(steps, settings) > most_blends }

  (fewer, more) = (min(steps, settings - 1), max(steps, settings - 1))
  proof swapped(fewer, more)
  var ways: Size = 1
  for i in 1..fewer + 1 {
    invariant ways == splits(i - 1, more + 1)

    proof one_step_fewer(i, more + 1)
    proof more_steps(i, fewer, more + 1)
    ways = try Size.of(try ways.mul_div(more + i, i, :down))
  }

  ways
}
