import random
import ./fixtures { grid_of, open_trial }
import ./limits
import ./studies

test "the ranking is the start of the sorted passes, with ties in order" {
  // By the later time every blend has dissolved, so they all tie.
  trial = open_trial(fixtures.example(), [each(5.0, 1e6)])
  (grid, top) = (grid_of(3, 10), each(0, 1, 10, 100))
  sorted = plain.passes(trial, grid, 0, 66).sorted_by(pass => (pass.gap, pass.squares))
  plan = Plan {
    parts: 4,
    blends_per_list: 7,
    least_screened: each(0, 100),
    passes_per_round: each(1, 1000),
    scouts: 1,
  }

  expect rank(trial, grid, plan, top) == Ranking { pass_count: 66, best: sorted.first_items(top) }
}

test "a screened sweep counts and ranks as the plain one does" (seed: u32) {
  var rng = random.new(seed)
  (settings, step) = rng.choice([(3, 5), (3, 10), (4, 20), (5, 25)]) else panic("there are grids")
  study = fixtures.with_settings(fixtures.varied_study(edit rng), settings, edit rng)
  grid = grid_of(settings, step)
  trial = fixtures.with_tight_bands(Trial.new(study), grid, 0, grid.size, edit rng)
  top = rng.below(5)
  plan = Plan {
    parts: 1 + rng.below(5),
    blends_per_list: 1 + rng.below(100),
    least_screened: 0,
    scouts: 1,
    least_per_audit: rng.below(100),
  }

  // This repeats rank's tested claim, which is skipped on a call that takes many steps.
  sorted = plain.passes(trial, grid, 0, grid.size).sorted_by(pass => (pass.gap, pass.squares))
  expected = Ranking { pass_count: sorted.size, best: sorted.first_items(top) }
  expect rank(trial, grid, plan, top) == expected
  expect rank(trial, grid, Plan { ..plan, least_screened: grid.size + 1 }, top) == expected
  expect rank(trial, grid, Plan { is_plain: true }, top) == expected
}

// Returns the numbers of the passing blends in a report's order, from nothing but their curves.
pub fn closest_first(trial: Trial, grid: Grid) -> List<Int> {
  var keys = List<(Int, i128, Int)>()
  for number in 0..grid.size {
    curve = plain.curve(trial, grid.blend(number))
    if not plain.is_accepted(trial, curve) { continue }
    distances = List.filled_by(curve.size, i => {
      (curve[i].released() - trial.intervals[i].band.reference).abs()
    })

    widest = distances.max() else panic("there's a sample")
    keys.push((widest, distances.sum(distance => i128(distance) * distance), number))
  }

  keys.sorted().map(key => key.2)
}

// Returns a trial whose last samples come after every blend has dissolved, with a reference that
// has leveled off short of that. There may be enough of them for the squares to pass 2^64.
pub fn leveled_trial(grid: Grid, edit rng: random.Rng) -> Trial {
  var study = fixtures.with_settings(fixtures.soluble_study(edit rng), grid.settings, edit rng)

  // Two settings that are alike give blends whose whole curves tie.
  if rng.chance(0.3) {
    study.settings[0] = studies.Setting { ..study.settings[1], name: "twin" }
  }

  early = study.timetable.size
  late = List.filled_by(1 + rng.below(40), i => studies.Amount(1e8 + F64(i)))
  study.sample_ml /= 5.0  // So many samples could otherwise empty the vessel.
  study.timetable += fixtures.open_bands(late)
  var trial = fixtures.with_tight_bands(Trial.new(study), grid, 0, grid.size, edit rng)
  level = rng.choice([0, 50, 96]) else panic("there are levels")
  for i in early..trial.intervals.size {
    trial.intervals[i].band = trials.Band {
      low: 0,
      reference: level * grains.one_percent,
      high: dose,
    }
  }

  trial
}

// Returns plans with no screen, a whole one and a thin one, and the plain version's.
pub fn every_kind(plan: Plan) -> List<Plan> {
  [
    plan,
    Plan { ..plan, least_screened: 0, thin_bands: 1000 },
    Plan { ..plan, least_screened: 0, thin_bands: 2 },
    Plan { ..plan, is_plain: true },
  ]
}

test "every kind of sweep ranks by gap, then squares, then dictionary order" (seed: u32) {
  var rng = random.new(seed)
  (settings, step) = rng.choice([(3, 5), (3, 10), (4, 20), (5, 25)]) else panic("there are grids")
  grid = grid_of(settings, step)
  trial = leveled_trial(grid, edit rng)
  top = rng.choice([1, 3, 10, 1000]) else panic("there are lengths")
  expected = closest_first(trial, grid)
  plan = Plan { parts: 1 + rng.below(5), blends_per_list: 1 + rng.below(100), scouts: 1 }
  for kind in every_kind(plan) {
    expect rank(trial, grid, kind, top).best.map(pass => Int(pass.number))
      == expected.first_items(top)
  }
}

test "limits only take blends out of a sweep's ranking" (seed: u32) {
  var rng = random.new(seed)
  (settings, step) = rng.choice([(2, 2), (3, 5), (4, 20), (5, 25)]) else panic("there are grids")
  unlimited = grid_of(settings, step)
  trial = leveled_trial(unlimited, edit rng)
  chosen = fixtures.any_limits(settings, edit rng)
  expected = closest_first(trial, unlimited)
    .map(number => unlimited.blend(number))
    .filter(blend => chosen.allow(blend))

  grid = fixtures.limited_grid(chosen, step)
  top = rng.choice([1, 3, 1000]) else panic("there are lengths")
  plan = Plan { parts: 1 + rng.below(5), blends_per_list: 1 + rng.below(30), scouts: 1 }
  for kind in every_kind(plan) {
    ranking = rank(trial, grid, kind, top)
    expect ranking.pass_count == expected.size
    expect ranking.best.map(pass => grid.blend(pass.number)) == expected.first_items(top)
  }
}

test "a screen ranks a few allowed blends out of too many to count" {
  set_time_limit(120s)

  var rng = random.new(each(0..2))
  ranges = List.filled(24, limits.Range { least: 50 })
  grid = fixtures.limited_grid(limits.Limits { max_settings: 24, ranges }, 1)
  study = fixtures.with_settings(fixtures.example(), 24, edit rng)
  trial = fixtures.with_tight_bands(Trial.new(study), grid, 0, grid.size, edit rng)
  expect grid.size == 300 and grid.unlimited_size is none
  expect rank(trial, grid, Plan { least_screened: 0, scouts: 1 }, 3)
    == rank(trial, grid, Plan { is_plain: true }, 3)
}
