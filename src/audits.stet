// The checks that a sweep makes on itself as it runs.
import ./batches { width }
import ./blends { Grid }
import ./lanes { Simulator }
import ./plans { Plan }
import ./screens { Sifted }

// Whether the listed blends are all in their stretch, in order, with room beside them for those
// that were counted.
pub fn has_none_twice(sifted: Sifted) -> Bool {
  var next = sifted.first
  for run in sifted.list.runs {
    if run.first < next { return false }
    next = run.first + run.size
  }

  next <= sifted.end and sifted.counted + sifted.list.size <= sifted.end - sifted.first
}

// If it's time for an audit, counts the passes in a short stretch twice: as a sweep does, and by
// the full simulation, which is proved. This is what would notice a blend that was wrongly counted
// or ruled out. That's likeliest next to one that the screen listed, so the stretch is put there.
pub fn recount(
  simulator: Simulator,
  grid: Grid,
  plan: Plan,
  sifted: Sifted,
  count_as_swept: fn(Size, Size) -> Size,
) {
  spacing = max(grid.size.ceil_div(plan.audits), min(plan.least_per_audit, grid.size))
  mark = (sifted.first - spacing / 2).ceil_div(spacing) * spacing + spacing / 2
  if mark >= sifted.end { return }

  runs = sifted.list.runs
  middle = runs.min_by(run => (run.first - mark).abs())?.first else mark
  first = max(middle - width / 2, 0)
  end = min(first + width, grid.size)
  if count_as_swept(first, end) != simulator.verdicts(grid, first, end - first).count_ones() {
    panic("a sweep and a full simulation disagree about which blends pass")
  }
}
