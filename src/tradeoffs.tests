import random
import ./fixtures { grid_of }
import ./rankings { closest_first, every_kind, leveled_trial }

test "every kind of trade-off lists the blends that none as cheap outranks" (seed: u32) {
  var rng = random.new(seed)
  (settings, step) = rng.choice([(2, 1), (3, 5), (4, 20), (5, 25)]) else panic("there are grids")
  unlimited = grid_of(settings, step)
  study = fixtures.with_settings(fixtures.varied_study(edit rng), settings, edit rng)
  trial = match rng.below(3) {
    0 => Trial.new(study)
    1 => fixtures.with_tight_bands(Trial.new(study), unlimited, 0, unlimited.size, edit rng)
    else => leveled_trial(unlimited, edit rng)
  }

  grid = if rng.chance(0.5) {
    unlimited
  } else {
    fixtures.any_limited_grid(settings, step, edit rng)
  }

  prices = fixtures.any_prices(settings, edit rng)
  ranked = closest_first(trial, unlimited)
    .map(number => unlimited.blend(number))
    .filter(blend => grid.tally.limits.allow(blend))
  var expected = List<blends.Blend>()
  for place, blend in ranked {
    if ranked[..place].all(higher => prices.cost(higher) > prices.cost(blend)) {
      expected.insert(0, blend)
    }
  }

  plan = Plan { parts: 1 + rng.below(5), blends_per_list: 1 + rng.below(30), scouts: 1 }
  for kind in every_kind(plan) {
    found = trade_off(trial, grid, prices, kind)
    expect found.pass_count == ranked.size
    expect found.offers.map(offer => grid.blend(offer.pass.number)) == expected
  }
}
