// Runs a whole grid of blends on all cores, and ranks the ones that pass.
import parallel
import ./blends { Grid }
import ./lanes { Simulator }
import ./plain
import ./screens { Screen }
import ./shortlists { Shortlist }
import ./surveys { Survey }
import ./trials { Pass, Trial }

// A core takes a part at a time. Only one round's results are held, however large the grid is.
pub data Plan {
  is_plain: Bool = false,
  blends_per_part: Size = 4096,
  parts_per_round: Size = 256,
  least_screened: Size = 16_384,  // A smaller grid is quicker to simulate than to survey.
  scouts: Size = 2048,
} where blends_per_part > 0, parts_per_round > 0, scouts > 0

// A screen's work grows with the square of the settings, and a simulation's only with their number.
const most_screened_settings = 24

fn screen_for(trial: Trial, simulator: Simulator, grid: Grid, plan: Plan) -> Screen? {
  if plan.is_plain or grid.size < plan.least_screened { return none }
  if not (3 <= grid.settings <= most_screened_settings) { return none }
  survey = Survey.of(trial, simulator, grid, plan.scouts)
  Screen.new(trial.bands(), survey.low, survey.high)
}

// Hands over every blend that passes, a part at a time and in the grid's order.
pub fn each_part<E>(trial: Trial, grid: Grid, plan: Plan, visit: fn([Pass]) fails E) {
  simulator = Simulator.new(trial)
  screen = screen_for(trial, simulator, grid, plan)
  part_count = grid.size.ceil_div(plan.blends_per_part)
  for done in 0..part_count by plan.parts_per_round {
    parts = parallel.filled_by(min(plan.parts_per_round, part_count - done), part => {
      first = (done + part) * plan.blends_per_part
      end = min(first + plan.blends_per_part, grid.size)
      if plan.is_plain {
        plain.passes(trial, grid, first, end)
      } else if screen is some(sieve) {
        simulator.passes(sieve.sift(grid, first, end, :list).list)
      } else {
        simulator.passes(Shortlist.between(grid, first, end))
      }
    })

    for passes in parts { visit(passes) }
  }
}

// `best` starts with the blend that's closest to the reference. Ties go in the grid's order.
pub data Ranking { pass_count: Size, best: List<Pass> }

pub fn rank(trial: Trial, grid: Grid, plan: Plan, top: Size) -> Ranking {
  var pass_count = 0, worst_first = Heap<Pass>()
  each_part(trial, grid, plan, passes => {
    pass_count += passes.size
    for pass in passes {
      if worst_first.size < top {
        worst_first.push(pass, is_worse)
      } else if worst_first.peek() is some(worst) and is_worse(worst, pass) {
        worst_first.replace_first(pass, is_worse)
      }
    }
  })

  var best = worst_first.into_list()
  best.sort_with((a, b) => is_worse(b, a))
  Ranking { pass_count, best }
}

fn is_worse(a: Pass, b: Pass) -> Bool { (a.gap, a.number) > (b.gap, b.number) }
