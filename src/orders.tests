import random
import ./fixtures { first_batch, grid_of }
import ./shortlists { Shortlist }
import ./studies { Study }

test "a blend keeps its curve and its number in the new order" (seed: u32) {
  var rng = random.new(seed)
  trial =
    Trial.new(fixtures.with_settings(fixtures.any_study(edit rng), 1 + rng.below(6), edit rng))
  step = rng.choice([1, 5, 50]) else panic("there are steps")
  grid = grid_of(trial.settings(), step)
  order = Order.of(trial, grid)
  first = rng.below(grid.size)
  batch = first_batch(Shortlist.between(grid, first, first + 1), trial)
  expect plain.curve(order.arrange(trial), grid.blend(first))
    == plain.curve(trial, grid.blend(order.number(batch, 0)))
}

test "a limited grid's blend keeps its curve and its number in the new order" (seed: u32) {
  var rng = random.new(seed)
  trial = Trial.new(fixtures.with_settings(fixtures.any_study(edit rng), 4, edit rng))
  grid = fixtures.any_limited_grid(4, 5, edit rng)
  order = Order.of(trial, grid)
  arranged = order.arranged_grid
  expect arranged.size == grid.size
  if grid.size == 0 { return }

  first = rng.below(grid.size)
  batch = first_batch(Shortlist.between(arranged, first, first + 1), trial)
  expect plain.curve(order.arrange(trial), arranged.blend(first))
    == plain.curve(trial, grid.blend(order.number(batch, 0)))
}

test "the most unusual setting comes first in the new order" {
  [fine, _, coarse] = fixtures.example().settings else panic("it has three settings")
  study = Study {
    ..fixtures.example(),
    settings: [fine, coarse, studies.Setting { ..fine, name: "b" }],
  }

  expect Order.of(Trial.new(study), grid_of(3, 1)).settings[0] == 1
}
