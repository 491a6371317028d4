// The blends of a grid that are waiting to be simulated.
import ./blends { Grid, Share }
import ./costs { Cost, Prices }

// Blends that follow each other in the grid. Each has a step more of the last setting but one than
// the blend before it, and a step less of the last.
pub data Run { first: Size, size: Size }

// `shares` has those of each run's first blend, one run after another.
pub type Shortlist {
  pub readonly grid: Grid,
  pub readonly size: Size = 0,  // The number of blends.
  pub readonly runs: List<Run>,
  pub readonly shares: List<u8>,
}

pub fn Shortlist.new(grid: Grid) -> Shortlist { Shortlist { grid, runs: [], shares: [] } }

// Lists all the blends numbered `first..end`.
pub fn Shortlist.between(grid: Grid, first: Size, end: Size) -> Shortlist {
  var list = Shortlist.new(grid)
  list.add_between(first, end)
  list
}

pub fn Shortlist.add_between(edit self, first: Size, end: Size) {
  require first < end <= @grid.size

  var blend = @grid.blend(first), number = first
  loop {
    size = min(longest_run(@grid, blend.shares), end - number)
    @add(Run { first: number, size }, blend.shares)
    number += size
    if number == end { return }

    // Go to the run's last blend, and then to the one after it.
    blend.transfer(@grid.settings - 1, @grid.settings - 2, (size - 1) * @grid.step)
    @grid.move_on(edit blend, number)
  }
}

// Returns the size of the run that starts at a blend, and goes on while the limits allow.
fn longest_run(grid: Grid, shares: [Share]) -> Size {
  [.., rising, falling] = shares else return 1
  [.., rising_range, falling_range] = grid.tally.limits.ranges else panic("each share has a range")
  if falling == 0 { return 1 }

  // A share can only leave 0, or come down to it, if its range starts at the first step.
  if rising == 0 {
    has_slot = shares.count(share => share > 0) < grid.tally.limits.max_settings
    if not has_slot or rising_range.least > grid.step { return 1 }
  }

  lowest = if falling_range.least > grid.step { falling_range.least } else { 0 }
  min(rising_range.most - rising, falling - lowest) / grid.step + 1
}

pub fn Shortlist.add(edit self, run: Run, first_shares: [Share]) {
  require first_shares.size == @grid.settings

  @size += run.size
  @runs.push(run)
  for share in first_shares { @shares.push(u8(share)) }
}

// Returns the cost of its cheapest blend, which is at one end of a run.
pub fn Shortlist.least_cost(self, prices: Prices) -> Cost? {
  (settings, per_kg) = (@grid.settings, prices.per_kg)
  var least: Cost? = none
  for i, run in @runs {
    var cost = 0
    for setting, price in per_kg { cost += Int(@shares[i * settings + setting]) * price.units }
    if run.size > 1 {
      extra = per_kg[settings - 2].units - per_kg[settings - 1].units
      cost += min(extra, 0) * @grid.step * (run.size - 1)
    }

    least = Cost(min(least else cost, cost))
  }

  least
}
