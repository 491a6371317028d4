import random
import ./fixtures { grid_of }

// Lists every way to split `total`, in dictionary order.
fn all_splits(total: Int, settings: Int, step: Step) -> List<List<Share>> {
  if settings == 1 { return [[Share(total)]] }
  var found = List<List<Share>>()
  for first in 0..=total by step {
    head: List<Share> = [Share(first)]
    for rest in all_splits(total - first, settings - 1, step) { found.push(head + rest) }
  }

  found
}

test "a grid has every blend once, whether it's found by number or by advancing" {
  (settings, step) = each((1, 1), (2, 1), (3, 2), (4, 10), (6, 25), (9, 100))
  grid = grid_of(settings, step)
  expected = all_splits(100, settings, step)
  expect grid.size == expected.size

  var walker = grid.blend(0)
  for number, shares in expected {
    if number > 0 { grid.advance(edit walker) }
    expect walker.shares == shares
    expect grid.blend(number).shares == shares
  }
}

test "numbering and advancing agree far into a huge grid" (position: u32) {
  grid = grid_of(10, 1)
  number = Int(position) * 991
  var blend = grid.blend(number)
  grid.advance(edit blend)
  expect blend == grid.blend(number + 1)
}

test "a grid is refused only when its blends can't be numbered" {
  expect grid_of(5, 1).size == 4_598_126
  largest = grid_of(14, 1)
  expect largest.blend(largest.size - 1) == Blend.unmixed(14, 0)
  expect Grid.new(fixtures.no_limits(15), 1) is none
  expect grid_of(1000, 50).size == 500_500
}

test "shares have to total 100" {
  expect Blend.of([30, 0, 70]) is not none
  expect Blend.of([30, 69]) is none
  expect Blend.of([100, 1]) is none
  expect Blend.of([]) is none
}

test "a subgrid's step is a multiple of its grid's" {
  expect grid_of(3, 1).subgrids().map(grid => Int(grid.step)) == [100, 50, 25, 20, 10, 5, 4, 2, 1]
  expect grid_of(3, 4).subgrids() == [grid_of(3, 100), grid_of(3, 20), grid_of(3, 4)]
}

test "a limited grid has just the allowed blends, in dictionary order" (seed: u32) {
  var rng = random.new(seed)
  (settings, step) =
    rng.choice([(1, 1), (2, 1), (3, 4), (4, 10), (6, 25), (9, 50)]) else panic("there are grids")
  chosen = fixtures.any_limits(settings, edit rng)
  grid = fixtures.limited_grid(chosen, step)
  for subgrid in grid.subgrids() {
    all = all_splits(100, settings, subgrid.step)
    allowed = all.filter(shares => chosen.allow(Blend.of(shares) else panic("they total 100")))
    expect List.filled_by(subgrid.size, number => subgrid.blend(number).shares) == allowed
    expect subgrid.unlimited_size == all.size
    for number, shares in allowed {
      expect subgrid.tally.number(setting => shares[setting] / subgrid.step) == number
    }
  }
}

test "the largest grid can be limited" {
  ranges = List.filled(14, Range {})
  pairs = fixtures.limited_grid(Limits { max_settings: 2, ranges }, 1)
  expect pairs.size == 14 + 91 * 99 and pairs.blend(pairs.size - 1) == Blend.unmixed(14, 0)

  loose = fixtures.limited_grid(Limits { max_settings: Int.max_value(), ranges }, 1)
  expect loose.size == loose.unlimited_size
}

// Each of the first settings takes 0 or 1, and the last few take the rest in exactly one way.
fn doubling_limits(doublings: Size) -> Limits {
  fillers = [1, 2, 4, 8, 16, 32, 64].map(share => Range { least: share, most: share })
  Limits { max_settings: 100, ranges: List.filled(doublings, Range { most: 1 }) + fillers }
}

test "a grid may have 2^56 blends, and not one more" {
  set_time_limit(120s)

  var chosen = doubling_limits(56)
  largest = fixtures.limited_grid(chosen, 1)
  expect largest.size == 1 << 56 and largest.unlimited_size is none
  expect largest.blend(largest.size - 1).shares[..56].all(share => share == 1)
  far = largest.blend(largest.size - 12_345)
  expect largest.tally.number(setting => far.shares[setting]) == largest.size - 12_345

  chosen.ranges.insert(each(0, 63), Range { least: 100 })
  expect Grid.new(chosen, 1) is none
}
