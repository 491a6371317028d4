// Says which kind of sweep a study gets. Every kind gives the same answers, so the figures here
// only decide how long that takes, and how much memory.
import ./blends { Grid }
import ./orders { Order }
import ./screens
import ./trials { Trial }

// The command only sets `is_plain`. Tests change the rest, to reach every path with a small grid.
pub data Plan {
  is_plain: Bool = false,
  parts: Size = 64,                  // A core takes a part of the grid at a time,
  blends_per_list: Size = 1024,      // and holds about this many of its blends at once.
  least_screened: Size = 16_384,     // A smaller grid is quicker to simulate than to survey.
  thin_bands: Size = 16,             // A screen keeps this many bands, if it can't afford them all.
  passes_per_round: Size = 1 << 21,  // A ranking holds about this many, besides its list.
  scouts: Size = 2048,
  audits: Size = 32,               // A sweep checks itself in about this many places,
  least_per_audit: Size = 65_536,  // or in fewer if they'd be closer than this.
} where parts > 0, blends_per_list > 0, thin_bands > 0, passes_per_round > 0, scouts > 0, audits > 0

pub type Method =
  // The plain version simulates every blend.
  | plain
  // Every blend is sketched, and is simulated in full if that leaves a doubt.
  | sketched
  // A screen settles most blends first. It takes the settings in this order. If its survey finds
  // that the liquid may be saturated from the start, every blend is sketched after all.
  | screened(order: Order, most_bands: Size)

// A screen works on planes of blends, which have three settings.
const fewest_screened_settings = 3

// A screen's work grows with the square of the settings, and a simulation's with their number.
// test/long_timetables.py reads this line, to make studies that get no screen.
const most_screened_settings = 24

// A thin screen saves less than a whole one, so it takes a grid this many times as large to pay
// for its survey.
const thin_screen_handicap = 24

// `may_reorder` says that the blends needn't come in the grid's order, which makes a screen
// quicker.
pub fn Plan.method(self, trial: Trial, grid: Grid, may_reorder: Bool) -> Method {
  claim (result is :plain) == @is_plain
  claim if result is :screened(order, _) { may_reorder or identical(order.arranged_grid, grid) }

  if @is_plain { return :plain }
  if grid.size < max(@least_screened, 1) { return :sketched }
  if not (fewest_screened_settings <= grid.settings <= most_screened_settings) { return :sketched }

  order = if may_reorder { Order.of(trial, grid) } else { Order.unchanged(grid) }
  samples = trial.intervals.size
  if samples <= @thin_bands or pays_for_every_band(order.arranged_grid, samples) {
    :screened(order, samples)
  } else if grid.size >= thin_screen_handicap * @least_screened {
    :screened(order, @thin_bands)
  } else {
    :sketched
  }
}

// The costs of making each weight, of looking along a strip of a plane, and of sketching a blend,
// at each sample. They were measured, and their unit is the cost of splitting one weight.
const cost_to_make = 40_000.0
const cost_of_strip = 32.0
const cost_to_sketch = 22.0

// A sketch also has work that's the same for any timetable. It's as much as this many samples.
const samples_per_setting = 14.0

const probes = 256

// Estimates whether a screen that has all of a timetable's bands is quicker than sketching every
// blend. It isn't if the families are small, as they are when most settings have no share.
fn pays_for_every_band(grid: Grid, samples: Size) -> Bool {
  require grid.settings >= 3, grid.size > 0, samples > 0

  // Each blend bears its part of the cost of every family that it's in.
  var total = 0.0
  for probe in 0..probes {
    number = grid.size.mul_div(2 * probe + 1, 2 * probes, :down) else panic("it's in the grid")
    var rest = grid.tally.start
    for share in grid.blend(number).shares[..grid.settings - 3] {
      rest = rest.after(share / grid.step)
      free = grid.settings - rest.setting
      strips = if free == 3 { rest.steps / screens.lines + 1 } else { 0 }
      size = grid.tally.ways_below(rest, rest.steps + 1)
      total += (F64(screens.pairs(free)) + cost_of_strip * F64(strips)) / F64(size)
    }
  }

  screening =
    total / F64(probes) + cost_to_make * F64(screens.pairs(grid.settings)) / F64(grid.size)
  screening < cost_to_sketch * (1.0 + samples_per_setting * F64(grid.settings) / F64(samples))
}
