// The order in which a screen fixes the settings' shares. It's quickest if the most unusual
// settings come first, since the blends of each family are then alike.
import ./batches { Batch }
import ./blends { Blend, Grid }
import ./grains { Stage }
import ./limits { Limits }
import ./plain
import ./trials { Trial }

// `settings` has the study's index for each setting in the new order, and `places` undoes that.
pub type Order {
  settings: List<Size>,
  places: List<Size>,
  grid: Grid,
  pub readonly arranged_grid: Grid,  // The same blends, numbered in the new order.
}

// Returns the study's own order.
pub fn Order.unchanged(grid: Grid) -> Order {
  claim identical(result.arranged_grid, grid)

  settings = List.filled_by(grid.settings, i => Size(i))
  Order { settings, places: settings, grid, arranged_grid: grid }
}

// Returns the quickest order.
pub fn Order.of(trial: Trial, grid: Grid) -> Order {
  curves = List.filled_by(grid.settings, i => {
    plain.curve(trial, Blend.unmixed(grid.settings, i)).map(ledger => F64(ledger.released()))
  })

  var settings = List<Size>(), rest = List.filled_by(grid.settings, i => Size(i))
  while not rest.is_empty() {
    mean = List.filled_by(curves[0].size, at => rest.sum(i => curves[i][at]) / F64(rest.size))
    oddest = rest.find_max_by(i => distance(curves[i], mean)) else panic("some are left")
    settings.push(rest.remove(oddest))
  }

  places = List.filled_by(grid.settings, i => Size(settings.find(i) else panic("each is placed")))
  own = grid.tally.limits
  arranged_grid = Grid.new(Limits { ..own, ranges: settings.map(i => own.ranges[i]) }, grid.step)
    else panic("it has the same blends")
  Order { settings, places, grid, arranged_grid }
}

fn distance(a: [F64], b: [F64]) -> F64 {
  var total = 0.0
  for i, value in a { total += (value - b[i]).powi(2) }
  total
}

// A blend's masses are exact sums, so its curve is the same in any order.
pub fn Order.arrange(self, trial: Trial) -> Trial {
  stages = trial.stages.map(stage => Stage { ..stage, losses: @settings.map(i => stage.losses[i]) })
  Trial { ..trial, stages }
}

// Returns the number in the study's own grid of a blend from the arranged trial.
pub fn Order.number(self, batch: Batch, lane: Size) -> Size {
  // A share is a whole number of steps, so dividing it as a float is exact, and it's quicker.
  step = F32(@grid.step)
  @grid.tally.number(
    setting => (batch.shares[@places[setting]][lane] / step).to_int_clamped(0, 100)
  )
}
