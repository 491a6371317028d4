import random
import ./blends { Grid }
import ./fixtures
import ./plain
import ./reports
import ./studies { Study }
import ./trials { Trial }

fn expect_plain_rows(trial: Trial, grid: Grid, first: Size, end: Size) {
  expect rows(Sketcher.new(trial), Shortlist.between(grid, first, end)).utf8_lossy()
    == reports.csv_rows(trial, grid, plain.passes(trial, grid, first, end))
}

test "the rows are the plain version's" (seed: u32) {
  var rng = random.new(seed), trial = Trial.new(fixtures.varied_study(edit rng))
  grid = Grid.of(trial.settings(), 1) else panic("the grid is small")
  first = rng.below(grid.size)
  end = min(first + 1 + rng.below(3 * width), grid.size)
  if rng.chance(0.5) {
    trial = fixtures.with_tight_bands(trial, grid, first, end, edit rng)
  }

  expect_plain_rows(trial, grid, first, end)
}

test "cells of every length are written whole" {
  study = Study { ..fixtures.example(), timetable: fixtures.open_bands([1e-9, 0.1, 5.0, 1e6]) }
  grid = Grid.of(3, 5) else panic("the grid is small")
  expect_plain_rows(Trial.new(study), grid, 0, grid.size)
}

test "half a hundredth is rounded up" {
  var masses = [i32(0); width]
  masses[..3].copy_from([123_449_999, 123_450_000, 999_950_000])
  expect rounded(masses)[..4].map(place => cells[place])
    == [cell("12.34,"), cell("12.35,"), cell("100.00,"), cell("0.00,")]
}
