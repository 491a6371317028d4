// Blends of milling settings, and the numbered grid of them that a sweep covers.

pub type Share = Int where 0 <= it <= 100

// What percentage of the dose comes from each milling setting, in the study's order.
pub type Blend { pub readonly shares: List<Share> }
  claim @shares.sum() == 100

pub fn Blend.of(take shares: List<Share>) -> Blend? {
  claim (result is not none) == ((old shares).sum() == 100)
  claim if result is some(blend) { blend.shares == old shares }

  if shares.sum() == 100 { Blend { shares } } else { none }
}

// Returns the blend that takes the whole dose from one setting.
pub fn Blend.unmixed(settings: Size, chosen: Size) -> Blend {
  require chosen < settings

  var shares = List.filled(settings, Share(0))
  shares[chosen] = 100
  Blend { shares }
}

pub type Step = Int where 1 <= it <= 100 and 100 % it == 0, "must divide 100, as 1, 2, 5 and 10 do"

// All the blends whose shares are multiples of `step`. They're numbered from 0 in dictionary order:
// 0/0/100, 0/1/99, and so on to 100/0/0.
pub type Grid { pub readonly settings: Size, pub readonly step: Step, pub readonly size: Size }
  where settings > 0, ways_to_split(100 / step, settings) == size

// Returns none if there are too many blends to number.
pub fn Grid.of(settings: Size, step: Step) -> Grid? {
  require settings > 0

  Grid { settings, step, size: try ways_to_split(100 / step, settings) }
}

// Returns the grids whose blends are all in this one, from the smallest up to this one itself.
pub fn Grid.subgrids(self) -> List<Grid> {
  var found = List<Grid>()
  for step in reverse @step..=100 {
    if step % @step != 0 or 100 % step != 0 { continue }
    found.push(Grid.of(@settings, step) else panic("it's no larger than this grid"))
  }

  found
}

pub fn Grid.blend(self, number: Size) -> Blend {
  require number < @size

  last = @settings - 1
  var blend = Blend.unmixed(@settings, last), to_skip = number
  for setting in 0..last {
    // Each step that this setting takes skips all the ways to split the rest among the later ones.
    var steps = blend.shares[last] / @step
    var skipped = ways_to_split(steps, last - setting)
      else panic("a part of the grid is no larger than the whole")
    while to_skip >= skipped {
      to_skip -= skipped
      skipped = skipped * steps / (steps + last - setting - 1)
      steps -= 1
    }

    blend.transfer(last, setting, blend.shares[last] - steps * @step)
  }

  blend
}

// Turns any blend of the grid but the last into the next, much faster than `blend` finds it.
pub fn Grid.advance(self, edit blend: Blend) {
  giver = blend.shares.find_last_where(share => share > 0) else panic("a blend isn't empty")
  blend.transfer(giver, giver - 1, @step)
  blend.transfer(giver, @settings - 1, blend.shares[giver])
}

fn Blend.transfer(edit self, from: Int, to: Int, amount: Share) {
  @shares[from] -= amount
  @shares[to] += amount
}

// Counts the ways to deal out `steps` among `settings`, which is a binomial coefficient.
fn ways_to_split(steps: Share, settings: Size) -> Size? {
  var ways: Size = 1
  for i in 1..=min(steps, settings - 1) {
    ways = try Size.of(try ways.mul_div(max(steps, settings - 1) + i, i, :down))
  }

  ways
}
