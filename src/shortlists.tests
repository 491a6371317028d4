import random
import ./fixtures { grid_of }
import ./limits { Limits, Range }

test "a stretch of the grid is cut into runs that have each blend once" {
  (settings, step) = each((1, 1), (2, 5), (3, 10), (5, 25), (6, 100))
  grid = grid_of(settings, step)
  (first, end) = each((0, grid.size), (grid.size / 3, grid.size / 2 + 1))
  expect_each_once(grid, first, end)
}

test "a stretch of a limited grid is cut into runs that have each allowed blend once" (seed: u32) {
  var rng = random.new(seed)
  (settings, step) = rng.choice([(1, 1), (2, 1), (3, 4), (5, 20)]) else panic("there are grids")
  grid = fixtures.any_limited_grid(settings, step, edit rng)
  if grid.size > 0 { expect_each_once(grid, rng.below(grid.size), grid.size) }
}

fn expect_each_once(grid: Grid, first: Size, end: Size) {
  (settings, step) = (grid.settings, grid.step)
  list = Shortlist.between(grid, first, end)
  var number = first
  for i, run in list.runs {
    expect run.first == number and run.size > 0
    var shares = list.shares[i * settings..(i + 1) * settings].map(share => Int(share))
    for along in 0..run.size {
      if along > 0 {
        shares[settings - 2] += step
        shares[settings - 1] -= step
      }

      expect shares == grid.blend(number).shares.map(share => Int(share))
      number += 1
    }
  }

  expect number == end
}

test "a list's least cost is its cheapest blend's" (seed: u32) {
  var rng = random.new(seed)
  (settings, step) = rng.choice([(1, 1), (2, 1), (3, 4), (5, 20)]) else panic("there are grids")
  grid = grid_of(settings, step)
  prices = fixtures.any_prices(settings, edit rng)
  first = rng.below(grid.size)
  size = min(1 + rng.below(40), grid.size - first)
  expect Shortlist.between(grid, first, first + size).least_cost(prices)
    == List.filled_by(size, i => prices.cost(grid.blend(first + i))).min()
}

test "with no limits, each line of a grid is one run" {
  grid = grid_of(3, 10)
  expect Shortlist.between(grid, 0, grid.size).runs.map(run => Int(run.size))
    == [11, 10, 9, 8, 7, 6, 5, 4, 3, 2, 1]
}

test "runs have each allowed blend once, wherever the last two ranges start and end" {
  ranges: List<Range> = [
    Range {},
    Range { least: each(0, 20, 21), most: each(0, 19, 60, 100) },
    Range { least: each(0, 20, 21), most: each(0, 60, 100) },
  ]

  grid = fixtures.limited_grid(Limits { max_settings: each(1, 2, 3), ranges }, 20)
  expect_each_once(grid, 0, grid.size)
}
