// Runs a whole grid of blends on all cores, by the method that plans.stet chooses.
import parallel
import ./audits
import ./blends { Grid }
import ./orders { Order }
import ./plans { Plan }
import ./screens { Purpose, Screen, Sifted }
import ./shortlists { Shortlist }
import ./sketches { Sketcher }
import ./surveys { Survey }
import ./trials { Band, Trial }

// A grid, and what its plan's method needs to judge its blends.
pub data Sweep { grid: Grid, plan: Plan, tools: Tools }

pub type Tools = plain | sketched(Sketcher) | screened(Sketcher, Screening)

// A screen, and what it takes to make another for narrower bands.
pub data Screening { screen: Screen, order: Order, survey: Frozen<Survey>, most_bands: Size }

// Returns a screening for bands that are much narrower than the study's.
pub fn Screening.narrowed(self, bands: [Band]) -> Screening {
  Screening {
    screen: @survey.at_reference(bands, @most_bands),
    order: @order,
    survey: @survey,
    most_bands: @most_bands,
  }
}

// If it `may_reorder`, a screened sweep's grid and sketcher have the settings in its screen's
// order.
pub fn Sweep.new(trial: Trial, grid: Grid, plan: Plan, may_reorder: Bool = false) -> Sweep {
  claim may_reorder or identical(result.grid, grid)

  match plan.method(trial, grid, may_reorder) {
    :plain => return Sweep { grid, plan, tools: :plain }
    :sketched => {}
    :screened(order, most_bands) => {
      arranged = order.arrange(trial)
      sketcher = Sketcher.new(arranged)
      survey = Survey.of(arranged, sketcher.simulator, order.arranged_grid, plan.scouts)
      if survey.at_edges(trial.bands(), most_bands) is some(screen) {
        screening = Screening { screen, order, survey: Frozen.of(survey), most_bands }
        return Sweep { grid: order.arranged_grid, plan, tools: :screened(sketcher, screening) }
      }
    }
  }

  Sweep { grid, plan, tools: :sketched(Sketcher.new(trial)) }
}

// Only a plain sweep has none.
pub fn Sweep.sketcher(self) -> read Sketcher? {
  match @tools {
    :plain => none
    :sketched(sketcher) | :screened(sketcher, _) => sketcher
  }
}

// Sifts the blends from `first` on, as far as `end` or until it has a list's worth.
pub fn Sweep.sift(self, first: Size, end: Size, purpose: Purpose) -> Sifted {
  claim result.first == first < result.end <= end

  sifted = if @tools is :screened(_, screening) {
    screening.screen.sift(@grid, first, end, purpose, @plan.blends_per_list)
  } else {
    stop = min(first + @plan.blends_per_list, end)
    Sifted { first, end: stop, list: Shortlist.between(@grid, first, stop) }
  }

  if not (sifted.first == first < sifted.end <= end and audits.has_none_twice(sifted)) {
    panic("a sweep has lost its place in the grid")
  }

  sifted
}

// Call this on each sifted stretch. A plain sweep has nothing to check.
pub fn Sweep.audit(self, sifted: Sifted, purpose: Purpose) {
  sketcher = @sketcher() else return
  audits.recount(sketcher.simulator, @grid, @plan, sifted, (first, end) => {
    var passed = 0
    @sift_all(first, end, purpose, part => { passed += count_passes(sketcher, part) })
    passed
  })
}

fn Sweep.sift_all(self, first: Size, end: Size, purpose: Purpose, visit: fn(Sifted)) {
  var next = first
  while next < end {
    sifted = @sift(next, end, purpose)
    visit(sifted)
    next = sifted.end
  }
}

// Sifts the whole grid on all cores. Each part adds its results to a copy of `nothing`, and those
// are joined after each round of parts.
pub fn Sweep.fold<T: Owned + Copy>(
  self,
  purpose: Purpose,
  nothing: T,
  add: pure fn(edit T, Sifted),
  join: pure fn(edit T, take T),
  rounds: Size = 1,
) -> T {
  bounds = cut_up(@grid.size, max(@grid.size.ceil_div(rounds * @plan.parts), @plan.blends_per_list))
  var total = copy nothing
  for first in 0..bounds.size - 1 by @plan.parts {
    parts = parallel.filled_by(min(@plan.parts, bounds.size - 1 - first), i => {
      var so_far = copy nothing
      @sift_all(bounds[first + i], bounds[first + i + 1], purpose, sifted => {
        @audit(sifted, purpose)
        add(edit so_far, sifted)
      })

      so_far
    })

    for part in take parts { join(edit total, part) }
  }

  total
}

// Returns where each part of `0..size` starts, and then where the last one ends.
fn cut_up(size: Size, part_size: Size) -> List<Size> {
  require part_size > 0
  claim result.first() == 0 and result.last() == size
  claim every i in 1..result.size { result[i - 1] < result[i] }

  var bounds: List<Size> = [0], end: Size = 0
  while end < size {
    end = min(end + part_size, size)
    bounds.push(end)
  }

  bounds
}

pub fn Sweep.count(self, sketcher: Sketcher) -> Size {
  @fold(
    :count,
    0,
    (edit passed, sifted) => { passed += count_passes(sketcher, sifted) },
    (edit passed, take more) => { passed += more },
  )
}

fn count_passes(sketcher: Sketcher, sifted: Sifted) -> Size {
  var passed = sifted.counted
  sketcher.each_batch(sifted.list, :verdicts, batch => { passed += batch.passing.count_ones() })
  passed
}
