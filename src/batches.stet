// Blends side by side, one in each SIMD lane.
import masks
import cpu/simd512
import ./blends { Blend, Grid, Share }
import ./costs { Prices }
import ./shortlists { Shortlist }
import ./trials { Interval, Pass }

// This is more than one vector, so that their divisions overlap.
pub const width = 32

pub type Ints = [i32; width]
pub type Floats = [F32; width]

// A bit for each lane.
pub type LaneSet = u32

pub inline fn has(set: LaneSet, lane: masks.Lane32) -> Bool { (set >> lane) & 1 == 1 }

// Some blends, and what became of them. `released` and `gap` mean nothing in a lane that isn't
// passing. A lane that has no blend never passes.
pub data Batch {
  numbers: [Size; width] = [0; width],
  shares: List<Floats>,  // A row for each setting.
  released: List<Ints>,  // A row for each sampling time.
  gap: Ints = [0; width],
  passing: LaneSet = 0,
}

pub fn Batch.new(settings: Size, samples: Size) -> Batch {
  Batch {
    shares: List.filled(settings, [F32(0); width]),
    released: List.filled(samples, [i32(0); width]),
  }
}

// Shares are whole numbers, which are kept as floats because those multiply faster.
pub spec fn Batch.share(self, setting: Int, lane: masks.Lane32) -> Int {
  if @shares.get(setting) is some(row) { row[lane].to_int_clamped(0, 100) } else { 0 }
}

pub spec fn Batch.holds(self, lane: masks.Lane32, blend: Blend) -> Bool {
  blend.shares.size == @shares.size
    and every setting, share in blend.shares { @share(setting, lane) == share }
}

pub inline fn Batch.whole_shares(self, setting: Size) -> Ints {
  claim every k in 0..width { result[k] == @share(setting, k) }

  var shares = [i32(0); width]
  for k in 0..width { shares[k] = i32(@shares[setting][k].to_int_clamped(0, 100)) }
  shares
}

// Returns the `count` blends from `first` on, all of them passing so far. It's slower than `load`,
// and shares nothing with it or with a shortlist, so it can be used to check them.
pub fn Batch.of_stretch(grid: Grid, first: Size, count: Size, samples: Size) -> Batch {
  require 0 < count <= width, first + count <= grid.size
  claim every k in 0..width { has(result.passing, k) == (k < count) }
  claim every blend: Blend {
    every k in 0..count {
      if grid.has(blend) and grid.number(blend) == first + k { result.holds(k, blend) }
    }
  }

  var batch = Batch.new(grid.settings, samples)
  for lane in 0..count {
    invariant every blend: Blend {
      every k in 0..lane {
        if grid.has(blend) and grid.number(blend) == first + k { batch.holds(k, blend) }
      }
    }

    next = grid.blend(first + lane)
    batch.put(lane, next)
    batch.numbers[lane] = first + lane
    prove every blend: Blend {
      if grid.has(blend) and grid.number(blend) == first + lane { blend.shares == next.shares }
    } by {
      blends.numbers_differ(grid, blend, next)
    }
  }

  batch.passing = masks.bitmask_x32(k => k < count)
  batch
}

fn Batch.put(edit self, lane: masks.Lane32, blend: Blend) {
  require blend.shares.size == @shares.size
  claim @holds(lane, blend)
  claim every setting in 0..@shares.size {
    every k in 0..width {
      k == lane or @share(setting, k) == (old self).share(setting, k)
    }
  }

  for setting, share in blend.shares { @shares[setting][lane] = as_float(share) }
}

inline fn as_float(share: Share) -> F32 {
  claim result.to_int_clamped(0, 100) == share

  F32(share)
}

// How far into a shortlist the batches have got.
pub type Position { run: Size = 0, blend: Size = 0 }

pub fn Position.start() -> Position { Position {} }

// Takes the next blends from a shortlist, all of them passing so far. Returns false if there are
// none.
pub simd fn Batch.load(edit self, list: Shortlist, edit at: Position) -> Bool {
  simd512.enable()

  settings = list.grid.settings
  var filled = 0
  while filled < width and at.run < list.runs.size {
    run = list.runs[at.run]
    shares = list.shares[at.run * settings..(at.run + 1) * settings]
    count = min(run.size - at.blend, width - filled)
    if run.size == 1 {
      for setting, share in shares { @shares[setting][filled] = F32(share) }
    } else {
      @fill_from(filled, shares, at.blend, list.grid.step)
    }

    for k in 0..count { @numbers[filled + k] = run.first + at.blend + k }
    filled += count
    at.blend += count
    if at.blend == run.size { at = Position { run: at.run + 1 } }
  }

  @passing = u32((u64(1) << filled) - 1)
  filled > 0
}

// Fills the lanes from `first` on with a run, less the blends that are `skipped`. Any lanes that
// are beyond the end of its line get the line's last blend.
inline fn Batch.fill_from(edit self, first: Int, shares: [u8], skipped: Int, step: Int) {
  var moved = [F32(0); width]
  for k in 0..width {
    moved[k] = F32(min((i32(k) + i32(skipped - first)) *% i32(step), i32(shares[shares.size - 1])))
  }

  for setting, share in shares {
    direction = F32(Int(setting == shares.size - 2) - Int(setting == shares.size - 1))
    edit row = @shares[setting]
    for k in 0..width {
      row[k] = if i32(k) >= i32(first) { F32(share) + direction * moved[k] } else { row[k] }
    }
  }
}

// This wraps only in lanes that aren't passing.
pub simd fn Batch.measure_gaps(edit self, intervals: [Interval]) {
  var gap = [i32(0); width]
  for i, interval in intervals {
    (released, reference) = (@released[i], i32(interval.band.reference))
    for k in 0..width {
      gap[k] = max(gap[k], max(released[k] -% reference, reference -% released[k]))
    }
  }

  @gap = gap
}

// Returns the cost of each lane's blend. It means nothing in a lane that has none.
pub simd fn Batch.costs(self, prices: Prices) -> [Int; width] {
  simd512.enable()

  var totals = [0; width]
  for setting, price in prices.per_kg {
    shares = @whole_shares(setting)
    for k in 0..width { totals[k] +%= Int(shares[k]) *% price.units }
  }

  totals
}

pub fn Batch.add_passes(
  self,
  edit passes: List<Pass>,
  intervals: [Interval],
  number: fn(Size) -> Size,
) {
  if @passing == 0 { return }
  (high, low) = @square_halves(intervals)
  for k in 0..width {
    if has(@passing, k) {
      passes.push(Pass {
        number: number(k),
        gap: @gap[k],
        squares: i128(high[k]) * (1 << 32) + low[k],
      })
    }
  }
}

// A vector can't hold an i128, so this totals the high and the low 32 bits of each lane's squared
// distances separately. Neither total wraps in fewer than 2^32 samples.
simd fn Batch.square_halves(self, intervals: [Interval]) -> ([u64; width], [u64; width]) {
  require intervals.size < 1 << 32

  simd512.enable()

  var high = [u64(0); width], low = [u64(0); width]
  for i, interval in intervals {
    (released, reference) = (@released[i], i32(interval.band.reference))
    for k in 0..width {
      distance = Int(released[k] -% reference)
      square = u64(distance * distance)
      high[k] +%= square >> 32
      low[k] +%= square & 0xffff_ffff
    }
  }

  (high, low)
}

// Returns the weights that `mix` needs to total each setting's `amounts` for one percent: what the
// last setting alone would give, and then what each percent of each other setting adds to that.
pub fn weights(amounts: [F64]) -> List<F32> {
  last = amounts[amounts.size - 1]
  List.filled_by(amounts.size, i => F32(if i == 0 { 100.0 * last } else { amounts[i - 1] - last }))
}

// `mixed` has the shares of every setting but the last.
pub inline fn mix(weights: [F32], mixed: [Floats]) -> Floats {
  row = weights[..mixed.size + 1]
  var total = [F32(0); width]
  for k in 0..width { total[k] = row[0] }
  for setting, shares in mixed {
    extra = row[setting + 1]
    for k in 0..width { total[k] = shares[k].mul_add(extra, total[k]) }
  }

  total
}
