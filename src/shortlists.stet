// The blends of a grid that are waiting to be simulated.
import ./blends { Grid, Share }

// Blends that follow each other in the grid. Each has a step more of the last setting but one than
// the blend before it, and a step less of the last.
pub data Run { first: Size, size: Size }

// `shares` has those of each run's first blend, one run after another.
pub type Shortlist {
  pub readonly grid: Grid,
  pub readonly size: Size = 0,  // The number of blends.
  pub readonly runs: List<Run>,
  pub readonly shares: List<u8>,
}

pub fn Shortlist.new(grid: Grid) -> Shortlist { Shortlist { grid, runs: [], shares: [] } }

// Lists all the blends numbered `first..end`.
pub fn Shortlist.between(grid: Grid, first: Size, end: Size) -> Shortlist {
  require first < end <= grid.size

  var list = Shortlist.new(grid), blend = grid.blend(first), number = first
  loop {
    size = min(blend.shares[grid.settings - 1] / grid.step + 1, end - number)
    list.add(Run { first: number, size }, blend.shares)
    number += size
    if number == end { return list }
    for _ in 0..size { grid.advance(edit blend) }
  }
}

pub fn Shortlist.add(edit self, run: Run, first_shares: [Share]) {
  require first_shares.size == @grid.settings

  @size += run.size
  @runs.push(run)
  for share in first_shares { @shares.push(u8(share)) }
}
