import random
import ./blends { Grid }
import ./columns { Columns }
import ./costs { Prices }
import ./fixtures { grid_of, open_trial }
import ./plain
import ./studies { Hundredths, Percent, Sampling, Study }
import ./trials { Trial }

fn expect_plain_rows(
  trial: Trial,
  grid: Grid,
  first: Size,
  end: Size,
  yardstick: Yardstick? = none,
  prices: Prices? = none,
) {
  columns = Columns { names: [], times: [], yardstick, prices }  // A row has no headings.
  reporter = Reporter { trial, grid, columns }
  expect rows(reporter, Sketcher.new(trial), Shortlist.between(grid, first, end)).utf8_lossy()
    == reporter.csv_rows(plain.passes(trial, grid, first, end))
}

test "exported rows are the plain version's" (seed: u32) {
  var rng = random.new(seed), trial = Trial.new(fixtures.varied_study(edit rng))
  grid = grid_of(trial.settings(), 1)
  first = rng.below(grid.size)
  end = min(first + 1 + rng.below(3 * width), grid.size)
  if rng.chance(0.5) {
    trial = fixtures.with_tight_bands(trial, grid, first, end, edit rng)
  }

  expect_plain_rows(trial, grid, first, end)
}

// The reference is one blend's curve, since f2 is most sensitive to a sketch's errors close to it.
test "exported rows with f2 are the plain version's" (seed: u32) {
  var rng = random.new(seed), study = fixtures.varied_study(edit rng)
  grid = grid_of(study.settings.size, 1)
  first = rng.below(grid.size)
  for i, ledger in plain.curve(Trial.new(study), grid.blend(first)) {
    reference = Percent(Hundredths.units(min(ledger.released() / hundredth, 8499)))
    study.timetable[i] = Sampling { ..study.timetable[i], reference }
  }

  prices = if rng.chance(0.5) { fixtures.any_prices(grid.settings, edit rng) } else { none }
  yardstick = Yardstick.of(study.timetable)
  expect_plain_rows(
    Trial.new(study),
    grid,
    first,
    min(first + 3 * width, grid.size),
    yardstick,
    prices,
  )
}

// With each of these references, one blend's sketch has the right hundredths and the wrong f2.
test "f2 isn't taken from a sketch" {
  var study = fixtures.example()
  reference = Percent(Hundredths.units(each(5225, 5410, 5505)))
  study.timetable[2] = Sampling { ..study.timetable[2], reference }
  grid = grid_of(3, 1)
  expect_plain_rows(Trial.new(study), grid, 0, grid.size, Yardstick.of(study.timetable))
}

test "cells of every length are written whole" {
  study = Study { ..fixtures.example(), timetable: fixtures.open_bands([1e-9, 0.1, 5.0, 1e6]) }
  grid = grid_of(3, 5)
  expect_plain_rows(Trial.new(study), grid, 0, grid.size)
}

test "costs of every length are written whole" (seed: u32) {
  var rng = random.new(seed)
  grid = grid_of(3, 25)
  prices = fixtures.any_prices(3, edit rng)
  expect_plain_rows(open_trial(fixtures.example(), [5.0]), grid, 0, grid.size, prices: prices)
}

test "a cost is written as a report shows it, on both sides of each power of ten" {
  cost = Int(10).pow(each(2..=10)) - each(0, 50, 51, 100)
  var text = List.filled(longest_cost.size, u8(0))
  size = write_cost(cost, edit text)
  expect text[..size].utf8_lossy() == "{costs.text(cost)},"
}

test "half a hundredth is rounded up" {
  var masses = [i32(0); width]
  masses[..3].copy_from([123_449_999, 123_450_000, 999_950_000])
  expect rounded(masses)[..4].map(place => cells[place])
    == [cell("12.34,"), cell("12.35,"), cell("100.00,"), cell("0.00,")]
}

fn panic_in_rows(trial: Trial, sketched: Trial, shares: List<blends.Share>) -> Text {
  var list = Shortlist.new(grid_of(3, 1))
  list.add(shortlists.Run { first: 0, size: 1 }, shares)
  reporter = Reporter { trial, grid: list.grid, columns: Columns.of(fixtures.example(), none) }
  fixtures.panic_in(() => { _ = rows(reporter, Sketcher.new(sketched), list) })
}

test "a row whose shares don't total 100 stops the program" {
  trial = open_trial(fixtures.example(), [5.0])
  expect panic_in_rows(trial, trial, [each(9, 11), 10, 80])
    == "a row's shares don't total 100, or it's outside a band"
}

test "a row that's outside a band stops the program" {
  open = open_trial(fixtures.example(), [5.0])
  var trial = copy open
  (low, high) = each((0, 1098), (1100, 10_000))  // All coarse releases 10.99%.
  trial.intervals[0].band = trials.Band {
    low: low * hundredth,
    reference: 0,
    high: high * hundredth,
  }

  expect panic_in_rows(trial, open, [0, 0, 100])
    == "a row's shares don't total 100, or it's outside a band"
}

test "a last row whose blend or figures aren't the plain version's stops the program" {
  trial = open_trial(fixtures.example(), [5.0])
  other = open_trial(Study { ..fixtures.example(), density_g_per_ml: 1.31 }, [5.0])
  (sketched, fine) = each((other, 0), (trial, 1))
  expect panic_in_rows(trial, sketched, [fine, 0, 100 - fine]) == "a row isn't the plain version's"
}
