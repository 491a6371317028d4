import ./fixtures { grid_of }
import ./shortlists { Run, Shortlist }

fn sifted_of(counted: Size, runs: List<(Size, Size)>) -> Sifted {
  grid = grid_of(3, 10)
  var list = Shortlist.new(grid)
  for (first, size) in runs { list.add(Run { first, size }, grid.blend(first).shares) }

  Sifted { first: 11, end: 21, counted, list }
}

test "a blend that's listed twice, or out of its stretch, is noticed" {
  expect has_none_twice(sifted_of(4, [(11, 3), (14, 1), (19, 2)]))
  expect not has_none_twice(sifted_of(5, [(11, 3), (14, 1), (19, 2)]))
  expect not has_none_twice(sifted_of(0, [(11, 3), (13, 1)]))
  expect not has_none_twice(sifted_of(0, [(10, 1)]))
  expect not has_none_twice(sifted_of(0, [(21, 1)]))
}
