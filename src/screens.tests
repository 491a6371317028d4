import random { Rng }
import ./fixtures { grid_of, open_trial }
import ./lanes { Simulator }
import ./limits { Limits }
import ./plain
import ./sketches { Sketcher }
import ./studies { Amount, Study }
import ./surveys { Survey }
import ./trials { Trial }

fn screen_of(trial: Trial, grid: Grid, scouts: Size, most_bands: Size = 1000) -> Screen {
  survey = Survey.of(trial, Simulator.new(trial), grid, scouts)
  Screen.new(trial.bands(), survey.low, survey.high, most_bands)
}

fn numbers(list: Shortlist) -> List<Int> {
  list.runs.flat_map(run => List.filled_by(run.size, i => run.first + i))
}

fn expect_agreement(study: Study, edit rng: Rng, chosen: Limits? = none, most_bands: Size = 1000) {
  step = rng.choice([1, 2, 10, 25]) else panic("there are steps")
  unlimited = grid_of(study.settings.size, step)
  grid = if chosen is some(given) { fixtures.limited_grid(given, step) } else { unlimited }
  if grid.size == 0 { return }
  first = rng.below(grid.size)
  end = min(first + 1 + rng.below(150), grid.size)
  trial = fixtures.with_tight_bands(Trial.new(study), grid, first, end, edit rng)
  passing = plain.passes(trial, grid, first, end).map(pass => Int(pass.number))
  screen = screen_of(trial, grid, 1, most_bands)

  listed = screen.sift(grid, first, end, :list, grid.size)
  expect listed.counted == 0 and numbers(listed.list).filter(n => passing.has(n)) == passing
  counted = screen.sift(grid, first, end, :count, grid.size)
  expect counted.counted + numbers(counted.list).count(n => passing.has(n)) == passing.size

  for list in [listed.list, counted.list] {
    expect numbers(list).all(number => first <= number < end)
    expect list.shares.map(share => Int(share))
      == list.runs.flat_map(run => grid.blend(run.first).shares.map(share => Int(share)))
  }
}

test "a screen counts or lists every blend that passes, once" (seed: u32) {
  var rng = random.new(seed)
  study = fixtures.varied_study(edit rng)
  expect_agreement(fixtures.with_settings(study, 3 + rng.below(4), edit rng), edit rng)
}

test "a screen counts or lists every allowed blend that passes, and no other" (seed: u32) {
  var rng = random.new(seed)
  study = fixtures.with_settings(fixtures.varied_study(edit rng), 3 + rng.below(4), edit rng)
  chosen = fixtures.any_limits(study.settings.size, edit rng)
  expect_agreement(study, edit rng, chosen)
}

test "a screen whose edges take more than one row loses no passing blend" {
  var rng = random.new(each(0..3))
  timetable = fixtures.open_bands(List.filled_by(21, i => Amount(F64(3 * i + 1))))
  expect_agreement(Study { ..fixtures.example(), timetable }, edit rng)
}

test "a screen that leaves out some of the bands loses no passing blend" (seed: u32) {
  var rng = random.new(seed)
  study = fixtures.with_settings(fixtures.varied_study(edit rng), 3 + rng.below(4), edit rng)
  most_bands = 1 + rng.below(3)
  expect_agreement(study, edit rng, none, most_bands)
}

test "a screen that only leaves out open bands can still count blends" {
  study = fixtures.example()
  timetable = fixtures.open_bands([1.0, 2.0, 3.0]) + study.timetable
  trial = Trial.new(Study { ..study, timetable })
  grid = grid_of(3, 1)
  expect screen_of(trial, grid, 256, most_bands: 6)
      .sift(grid, 0, grid.size, :count, grid.size).counted
    > 0
  expect screen_of(trial, grid, 256, most_bands: 5)
      .sift(grid, 0, grid.size, :count, grid.size).counted
    == 0
}

test "under a tenth of the example's blends are left to simulate" {
  trial = Trial.new(fixtures.example())
  grid = grid_of(3, 1)
  sifted = screen_of(trial, grid, 256).sift(grid, 0, grid.size, :count, grid.size)
  expect numbers(sifted.list).size < grid.size / 10
  expect sifted.counted
      + Sketcher.new(trial).passes(sifted.list, (batch, lane) => batch.numbers[lane]).size
    == 597
}

test "open bands leave no blend to simulate" {
  trial = open_trial(fixtures.example(), [5.0, 1e6])
  grid = grid_of(3, 1)
  expect screen_of(trial, grid, 1).sift(grid, 7, 5000, :count, 1)
    == Sifted { first: 7, end: 5000, counted: 4993, list: Shortlist.new(grid) }
}

test "a parabola that may cross 0 twice is never sure, and is never ruled out" {
  // Along the line, these are 1 - 6t + 6t^2 and its negative.
  sign = F32(each(1, -1))
  curves = Parabolas { start: [sign; lines], middle: [-2.0 * sign; lines], end: [sign; lines] }
  var sure = Spans {}, maybe = Spans {}
  sure.narrow(curves, keeps_doubtful: false)
  maybe.narrow(curves, keeps_doubtful: true)
  expect sure.from[0] > sure.to[0] and maybe == Spans {}
}

// These forms bend far more than a study's, and have no gap between `least` and `most` to hide a
// slip in the screen's own arithmetic.
fn any_form(settings: Size, edit rng: Rng) -> Form {
  var form = Form.constant(settings, 0.5)
  for _ in 0..settings {
    a = forms.Line { values: List.filled_by(settings, _ => rng.float() - 0.5) }
    b = forms.Line { values: List.filled_by(settings, _ => rng.float() - 0.5) }
    form.add_product(1.0 / F64(settings), a, b)
  }

  form
}

test "a screen settles a blend only as its forms say" (seed: u32) {
  var rng = random.new(seed)
  (settings, step) = rng.choice([(3, 2), (3, 4), (4, 10), (5, 20)]) else panic("there are grids")
  grid = grid_of(settings, step)
  form = any_form(settings, edit rng)
  masses = List.filled_by(grid.size, number => fixtures.value(form, grid.blend(number)) * F64(dose))

  // One edge is within a billionth of some blend, on either side of it.
  edge = (masses[rng.below(grid.size)] + rng.float()).to_int_clamped(0, dose)
  (low, high) = if rng.chance(0.5) { (edge, dose) } else { (0, edge) }
  envelope = Envelope { least: form, most: form }
  screen = Screen.new([Band { low, reference: edge, high }], [envelope], [envelope], 1)
  passes = masses.map(mass => F64(low) <= mass <= F64(high))
  for purpose in Purpose.all {
    sifted = screen.sift(grid, 0, grid.size, purpose, grid.size)
    listed = numbers(sifted.list)
    expect sifted.counted + listed.count(number => passes[number]) == passes.count(it => it)
  }
}
