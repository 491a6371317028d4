// The blends of a grid that are waiting to be simulated.
import ./blends { Grid, Share }
import ./costs { Cost, Prices }

// Blends that follow each other in the grid. Each has a step more of the last setting but one than
// the blend before it, and a step less of the last.
pub data Run { first: Size, size: Size }

// `shares` has those of each run's first blend, one run after another.
pub type Shortlist {
  pub readonly grid: Grid,
  pub readonly size: Size = 0,  // The number of blends.
  pub readonly runs: List<Run>,
  pub readonly shares: List<u8>,
}

pub fn Shortlist.new(grid: Grid) -> Shortlist { Shortlist { grid, runs: [], shares: [] } }

// Lists all the blends numbered `first..end`.
pub fn Shortlist.between(grid: Grid, first: Size, end: Size) -> Shortlist {
  var list = Shortlist.new(grid)
  list.add_between(first, end)
  list
}

pub fn Shortlist.add_between(edit self, first: Size, end: Size) {
  require first < end <= @grid.size

  var blend = @grid.blend(first), number = first
  loop {
    size = min(longest_run(@grid, blend.shares), end - number)
    @add(Run { first: number, size }, blend.shares)
    number += size
    if number == end { return }
    if @grid.is_limited() {
      blend = @grid.blend(number)
    } else {
      for _ in 0..size { @grid.advance(edit blend) }
    }
  }
}

// Returns the size of a run that can start at a blend. Limits may leave a gap next to a share of 0,
// so in a limited grid, a blend that lacks one of the last two settings is a run by itself.
fn longest_run(grid: Grid, shares: [Share]) -> Size {
  last = grid.settings - 1
  if not grid.is_limited() { return shares[last] / grid.step + 1 }
  if shares[last - 1] == 0 or shares[last] == 0 { return 1 }

  ranges = grid.tally.limits.ranges
  room = min(ranges[last - 1].most - shares[last - 1], shares[last] - max(ranges[last].least, 1))
  room / grid.step + 1
}

pub fn Shortlist.add(edit self, run: Run, first_shares: [Share]) {
  require first_shares.size == @grid.settings

  @size += run.size
  @runs.push(run)
  for share in first_shares { @shares.push(u8(share)) }
}

// Returns the cost of its cheapest blend, which is at one end of a run.
pub fn Shortlist.least_cost(self, prices: Prices) -> Cost? {
  (settings, per_kg) = (@grid.settings, prices.per_kg)
  var least: Cost? = none
  for i, run in @runs {
    var cost = 0
    for setting, price in per_kg { cost += Int(@shares[i * settings + setting]) * price.units }
    if run.size > 1 {
      extra = per_kg[settings - 2].units - per_kg[settings - 1].units
      cost += min(extra, 0) * @grid.step * (run.size - 1)
    }

    least = Cost(min(least else cost, cost))
  }

  least
}
