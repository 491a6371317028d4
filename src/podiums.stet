// Keeps the best few of the blends that pass, and counts them all.
import ./trials { Pass }

// `best` starts with the blend that's closest to the reference: by gap, then by squares, and then
// in the grid's order. A blend that came twice would break the order.
pub data Ranking { pass_count: Size, best: List<Pass> }
  where every i in 1..best.size { is_worse(best[i], best[i - 1]) }

pub type Podium {
  pub readonly places: Size,
  entries: Size = 0,
  worst_first: Heap<Pass> = Heap(),
  pub readonly given: ProofOnly<List<Pass>> = proof_only([]),
}
  claim @entries == @given.size and @worst_first.size == min(@places, @entries)
  claim is_heap(@worst_first.items(), is_worse) and are_best(@worst_first.items(), @given, @places)

// Whether `kept` are the best of `all`. Whatever mark is chosen, they include as many that reach it
// as there are places for.
pub spec fn are_best(kept: [Pass], all: [Pass], places: Int) -> Bool {
  every mark: Pass { reaching(kept, mark) == min(reaching(all, mark), places) }
}

pub spec fn reaching(passes: [Pass], mark: Pass) -> Int {
  passes.count(pass => {
    if pass.gap != mark.gap { return pass.gap < mark.gap }
    if pass.squares != mark.squares { return pass.squares < mark.squares }
    pass.number <= mark.number
  })
}

pub fn Podium.new(places: Size) -> Podium {
  claim result.places == places and result.given.is_empty()

  Podium { places }
}

pub fn Podium.add(edit self, passes: [Pass]) {
  claim @places == old @places and @given == old @given + passes

  keep_best(edit @worst_first, @places, passes)
  @entries += passes.size
  @given = proof_only(@given + passes)
}

pub fn Podium.join(edit self, take other: Podium) {
  require other.places == @places
  claim @places == old @places and @given == old @given + (old other).given

  keep_best(edit @worst_first, @places, other.worst_first.unordered())
  @entries += other.entries
  @given = proof_only(@given + other.given)
}

pub fn Podium.ranking(self) -> Ranking {
  claim result.pass_count == @given.size and result.best.size == min(@places, @given.size)
  claim are_best(result.best, @given, @places)

  Ranking { pass_count: @entries, best: best_first(@worst_first.unordered()) }
}

fn best_first(passes: [Pass]) -> List<Pass> {
  claim is_permutation(result, passes)
  claim every i in 1..result.size {
    (result[i - 1].gap, result[i - 1].squares, result[i - 1].number)
      <= (result[i].gap, result[i].squares, result[i].number)
  }

  var sorted = copy passes
  sorted.sort_with((a, b) => is_worse(b, a))
  sorted
}

fn keep_best(edit worst_first: Heap<Pass>, places: Size, passes: [Pass]) {
  proved require is_heap(worst_first.items(), is_worse) and worst_first.size <= places
  claim is_heap(worst_first.items(), is_worse)
  claim worst_first.size == min(places, old worst_first.size + passes.size)
  claim are_best(worst_first.items(), (old worst_first).items() + passes, places)

  for pass in passes { offer(edit worst_first, places, pass) }
}

fn offer(edit worst_first: Heap<Pass>, places: Size, pass: Pass) {
  proved require is_heap(worst_first.items(), is_worse) and worst_first.size <= places
  claim is_heap(worst_first.items(), is_worse)
  claim worst_first.size == min(places, old worst_first.size + 1)
  claim are_best(worst_first.items(), (old worst_first).items() + [pass], places)

  if worst_first.size < places {
    worst_first.push(pass, is_worse)
  } else if worst_first.peek() is some(worst) {
    // The heap's first is the only one that a newcomer has to beat.
    prove every kept in worst_first.items() { not is_worse(kept, worst) }
    if is_worse(worst, pass) { worst_first.replace_first(pass, is_worse) }
  }
}

pub fn is_worse(a: Pass, b: Pass) -> Bool {
  if a.gap != b.gap { a.gap > b.gap } else { (a.squares, a.number) > (b.squares, b.number) }
}
