// Decides most blends from their envelopes, whole families at a time, and shortlists the rest.
//
// A family is all the blends that have the same first shares. Over a family, a form is again a form
// in the other shares, and is between its least and most weight. So one look at the weights often
// settles the family. If not, it's split by its next share, down to planes, which have three shares
// free. Along each line of a plane, a form is a parabola, and its root says where blends start or
// stop passing.
import masks { bitmask_x16 }
import cpu/simd512
import ./blends { Grid, Share }
import ./envelopes { Envelope }
import ./floats { larger, smaller }
import ./forms { Form }
import ./grains { Mass, dose }
import ./rounding
import ./shortlists { Run, Shortlist }
import ./tallies { Rest, Tally }
import ./trials { Band }

// Each edge of a band has two forms. A blend is surely on the right side of the edge if the first
// isn't negative, and is surely on the wrong side if the second is.
//
// A row has one weight of the first form for each of 16 edges, and then of the second. None is NaN.
const edges = 16
type Row = [F32; 2 * edges]

// `weights` has those for each pair of settings i <= j, in order. Each pair takes `depth` rows. A
// screen that has left out some bands isn't whole, and can only rule blends out.
pub type Screen { settings: Size, depth: Size, is_whole: Bool, weights: List<Row> }

// `near_low` and `near_high` have an envelope for each band, which should be tight at that edge. If
// more than `most_bands` could fail a blend, it takes the narrowest of each few neighbors.
pub fn Screen.new(
  bands: [Band],
  near_low: [Envelope],
  near_high: [Envelope],
  most_bands: Size,
) -> Screen {
  require near_low[0].least.settings >= 3, most_bands > 0

  settings = near_low[0].least.settings
  closed = List.filled_by(bands.size, i => i).filter(i => bands[i].low > 0 or bands[i].high < dose)
  kept = closed.chunks(max(closed.size.ceil_div(most_bands), 1)).map(few => {
    few.min_by(i => bands[i].high - bands[i].low) else panic("a chunk isn't empty")
  })

  // Spare lanes have weights of 0, which every blend satisfies. So do edges that none can cross.
  depth = max((2 * kept.size).ceil_div(edges), 1)
  weights = List.filled(pairs(settings) * depth, [F32(0); 2 * edges])
  var screen = Screen { settings, depth, is_whole: kept.size == closed.size, weights }
  for place, i in kept {
    if bands[i].low > 0 {
      screen.set_edge(2 * place, bands[i].low, 1.0, near_low[i].least, near_low[i].most)
    }

    if bands[i].high < dose {
      screen.set_edge(2 * place + 1, bands[i].high, -1.0, near_high[i].most, near_high[i].least)
    }
  }

  screen
}

// `inward` is 1 if the band is above the edge, and -1 if it's below.
fn Screen.set_edge(edit self, edge: Size, mass: Mass, inward: F64, worst: Form, best: Form) {
  level = F64(mass) / F64(dose)

  // Splitting a family rounds each weight by under 8 ulps of the largest, and the rest of the
  // arithmetic by under 64.
  margin = F64(8 * @settings + 64) * rounding.ulp * (max(worst.reach(), best.reach()) + level)
  var at = edge / edges
  for i in 0..@settings {
    for j in i..@settings {
      @weights[at][edge % edges] = F32(inward * (worst.weight(i, j) - level) - margin)
      @weights[at][edge % edges + edges] = F32(inward * (best.weight(i, j) - level) + margin)
      at += @depth
    }
  }
}

// The number of pairs of settings i <= j, each of which has a weight in a form.
pub fn pairs(settings: Size) -> Size { settings * (settings + 1) / 2 }

// What to do with a blend that surely passes.
pub type Purpose = count | list

// Of the blends `first..end`, `counted` surely pass, and any others that do are in `list`.
pub data Sifted { first: Size, end: Size, counted: Size = 0, list: Shortlist }

// Sifts the blends `first..end`, but stops soon after it has listed `enough` of them.
pub fn Screen.sift(
  self,
  grid: Grid,
  first: Size,
  end: Size,
  purpose: Purpose,
  enough: Size,
) -> Sifted {
  require first < end <= grid.size, grid.settings == @settings, enough > 0

  var walk = Walk {
    tally: grid.tally,
    purpose: if @is_whole { purpose } else { :list },
    enough,
    depth: @depth,
    shares: List.filled(@settings, Share(0)),
    found: Sifted { first, end, list: Shortlist.new(grid) },
  }

  var spare_size = 0
  for free in 3..@settings { spare_size += pairs(free) * @depth }
  var spare = List.filled(spare_size, [F32(0); 2 * edges])
  everything = Family { free: @settings, rest: grid.tally.start, first: 0, size: grid.size }
  walk.visit(everything, @weights, edit spare)
  take walk.found
}

type Walk {
  tally: read Tally,
  purpose: Purpose,
  enough: Size,
  depth: Size,
  shares: List<Share>,
  found: Sifted,
}

// Its last `free` settings share the `rest`. `first` is its first blend's number, and `size` counts
// only the blends that keep the grid's limits.
type Family { free: Size, rest: Rest, first: Size, size: Size }

// Whether the limits allow all of a plane's blends.
inline fn Family.has_no_gaps(self) -> Bool { @size == @blends_in_lines(@rest.steps + 1) }

// Counts the blends in a plane's first `count` lines, if it has no gaps. Each line is one shorter
// than the one before.
inline fn Family.blends_in_lines(self, count: Int) -> Int {
  count * (2 * @rest.steps + 3 - count) / 2
}

// `spare` has room for the weights of each smaller family on the way down.
simd fn Walk.visit(edit self, family: Family, weights: [Row], edit spare: [Row]) {
  simd512.enable()

  var is_sure = true
  for layer in 0..@depth {
    (unsure, hopeless) = judge(weights, layer, @depth)
    if hopeless != 0 { return }
    if unsure != 0 { is_sure = false }
  }

  if is_sure and @purpose is :count {
    @found.counted += min(family.first + family.size, @found.end) - max(family.first, @found.first)
    return
  }

  if family.free == 3 {
    for line in 0..=family.rest.steps by lines { @sift_lines(family, line, weights) }
    return
  }

  free = family.free - 1
  rows = pairs(free) * @depth
  var first = family.first
  for taken in 0..=family.rest.steps {
    if first >= min(@found.end, family.first + family.size) { return }
    end = first + @tally.ways_taking(family.rest, taken)
    if end > max(first, @found.first) {
      rest = family.rest.after(taken)
      @shares[family.rest.setting] = taken * @tally.step
      split(weights, free, @depth, taken, rest.steps, edit spare[..rows])
      @visit(Family { free, rest, first, size: end - first }, spare[..rows], edit spare[rows..])
    }

    first = end
  }
}

// Returns a bit for each edge of a layer that some of a family may be outside, and for each that
// all of it is outside.
inline fn judge(weights: [Row], layer: Size, depth: Size) -> (u16, u16) {
  var least = [F32.infinity(); edges], most = [-F32.infinity(); edges], at = layer
  while at < weights.size {
    for k in 0..edges {
      least[k] = smaller(least[k], weights[at][k])
      most[k] = larger(most[k], weights[at][edges + k])
    }

    at += depth
  }

  (bitmask_x16(k => least[k] < 0.0), bitmask_x16(k => most[k] < 0.0))
}

// Works out the weights of the part of a family whose next setting takes `taken` steps, which
// leaves `steps` for the `free` settings after it.
inline fn split(weights: [Row], free: Size, depth: Size, taken: Int, steps: Int, edit part: [Row]) {
  total = F32(max(taken + steps, 1))
  (near, far) = (F32(taken) / total, (total - F32(taken)) / total)
  (near_near, near_far, far_far) = (near * near, near * far, far * far)
  rest = weights[(free + 1) * depth..]
  for layer in 0..depth {
    var at = layer
    for i in 1..=free {
      var start = [F32(0); 2 * edges]
      for k in 0..2 * edges {
        start[k] = near_far.mul_add(weights[i * depth + layer][k], near_near * weights[layer][k])
      }

      for j in i..=free {
        (across, own) = (weights[j * depth + layer], rest[at])
        for k in 0..2 * edges {
          part[at][k] = far_far.mul_add(own[k], near_far.mul_add(across[k], start[k]))
        }

        at += depth
      }
    }
  }
}

// A line of a plane goes in each lane. Along it, the last setting's share moves to the one before.
pub const lines = 16
type LineFloats = [F32; lines]
type LineInts = [i32; lines]

// Part of each line, on a scale of 0 to 1. It's empty if `from` is beyond `to`.
type Spans { from: LineFloats = [0.0; lines], to: LineFloats = [1.0; lines] }

// A form along each line: start * (1 - t)^2 + 2 * middle * t * (1 - t) + end * t^2.
type Parabolas { start: LineFloats, middle: LineFloats, end: LineFloats }

// The products of each line's fixed fraction of its plane, and the fraction that's left.
type Places { near_near: LineFloats, near_far: LineFloats, far_far: LineFloats }

inline fn Walk.sift_lines(edit self, plane: Family, first_line: Share, weights: [Row]) {
  var maybe = Spans {}, sure = Spans {}, lengths = [F32(0); lines]
  var places = Places { near_near: lengths, near_far: lengths, far_far: lengths }
  per_step = 1.0 / F32(max(plane.rest.steps, 1))
  for k in 0..lines {
    lengths[k] = F32(plane.rest.steps - first_line) - F32(k)
    near = (F32(first_line) + F32(k)) * per_step
    places.near_near[k] = near * near
    places.near_far[k] = near * (1.0 - near)
    places.far_far[k] = (1.0 - near) * (1.0 - near)
    maybe.to[k] = if lengths[k] < 0.0 { -1.0 } else { 1.0 }
  }

  nearest = F32(first_line) * per_step
  furthest = F32(min(first_line + lines - 1, plane.rest.steps)) * per_step
  for layer in 0..@depth {
    (crossing, hopeless) = judge_strip(weights[layer..], @depth, nearest, furthest)
    if hopeless != 0 { return }
    var unsure = u64(crossing)
    while unsure != 0 {
      edge = masks.first_set_bit(unsure) % edges
      unsure = masks.clear_first_set_bit(unsure)
      worst = places.parabolas(weights[layer..], @depth, edge)
      if not worst.may_dip_in(maybe) { continue }
      maybe.narrow(places.parabolas(weights[layer..], @depth, edge + edges), keeps_doubtful: true)
      if bitmask_x16(k => maybe.from[k] <= maybe.to[k]) == 0 { return }
      if @purpose is :count { sure.narrow(worst, keeps_doubtful: false) }
    }
  }

  if plane.has_no_gaps() {
    @report(plane, first_line, maybe.blends(lengths), sure.blends(lengths))
  } else {
    @report_around_gaps(plane, first_line, maybe.blends(lengths), sure.blends(lengths))
  }
}

// Does what `judge` does, for the strip of a plane whose lines have a fixed fraction of `a` to `b`.
inline fn judge_strip(plane: [Row], depth: Size, a: F32, b: F32) -> (u16, u16) {
  (aa, ab, ac) = (plane[0], plane[depth], plane[2 * depth])
  (bb, bc, cc) = (plane[3 * depth], plane[4 * depth], plane[5 * depth])
  var least = [F32.infinity(); edges], most = [-F32.infinity(); edges]
  for (x, y) in [(a, a), (a, b), (b, b)] {
    (near_near, far_far) = (x * y, (1.0 - x) * (1.0 - y))
    near_far = 0.5 * (x * (1.0 - y) + y * (1.0 - x))
    var start = [F32(0); 2 * edges], middle = [F32(0); 2 * edges], end = [F32(0); 2 * edges]
    for k in 0..2 * edges {
      fixed = near_near * aa[k]
      start[k] = far_far.mul_add(cc[k], near_far.mul_add(ac[k] + ac[k], fixed))
      middle[k] = far_far.mul_add(bc[k], near_far.mul_add(ab[k] + ac[k], fixed))
      end[k] = far_far.mul_add(bb[k], near_far.mul_add(ab[k] + ab[k], fixed))
    }

    for k in 0..edges {
      least[k] = smaller(smaller(least[k], start[k]), smaller(middle[k], end[k]))
      most[k] = larger(larger(most[k], start[edges + k]), larger(middle[edges + k], end[edges + k]))
    }
  }

  (bitmask_x16(k => least[k] < 0.0), bitmask_x16(k => most[k] < 0.0))
}

inline fn Places.parabolas(self, plane: [Row], depth: Size, form: Int) -> Parabolas {
  (aa, ab, ac) = (plane[0][form], plane[depth][form], plane[2 * depth][form])
  (bb, bc, cc) = (plane[3 * depth][form], plane[4 * depth][form], plane[5 * depth][form])
  var found = Parabolas { start: @near_near, middle: @near_near, end: @near_near }
  for k in 0..lines {
    fixed = @near_near[k] * aa
    found.start[k] = @far_far[k].mul_add(cc, @near_far[k].mul_add(ac + ac, fixed))
    found.middle[k] = @far_far[k].mul_add(bc, @near_far[k].mul_add(ab + ac, fixed))
    found.end[k] = @far_far[k].mul_add(bb, @near_far[k].mul_add(ab + ab, fixed))
  }

  found
}

// Returns false if none of them is negative anywhere in its span.
inline fn Parabolas.may_dip_in(self, spans: Spans) -> Bool {
  dipping = bitmask_x16(k => {
    (from, to) = (spans.from[k], spans.to[k])
    (early, late) = (between(@start[k], @middle[k], from), between(@middle[k], @end[k], from))
    last = between(between(@start[k], @middle[k], to), between(@middle[k], @end[k], to), to)
    least = smaller(smaller(between(early, late, from), between(early, late, to)), last)
    (from <= to) & (least < 0.0)
  })

  dipping != 0
}

// Cuts each span down to where its parabola isn't negative. A line whose parabola may cross 0 twice
// is doubtful, and is kept or dropped whole.
inline fn Spans.narrow(edit self, curves: Parabolas, keeps_doubtful: Bool) {
  for k in 0..lines {
    (start, middle, end) = (curves.start[k], curves.middle[k], curves.end[k])
    (starts_in, ends_in) = (start >= 0.0, end >= 0.0)

    // This way of finding a root never subtracts two numbers that are nearly equal.
    wide = middle.abs() + larger(middle * middle - start * end, 0.0).sqrt()
    is_late = (middle >= 0.0) == starts_in
    (before, after) = if is_late { (wide, end.abs()) } else { (start.abs(), wide) }
    root = before / (before + after)

    is_kept = if keeps_doubtful { starts_in | (middle >= 0.0) } else { starts_in & (middle >= 0.0) }
    to = if starts_in == ends_in {
      if is_kept { 1.0 } else { -1.0 }
    } else {
      if starts_in { root } else { 1.0 }
    }

    @from[k] = larger(@from[k], if ends_in & (not starts_in) { root } else { 0.0 })
    @to[k] = smaller(@to[k], to)
  }
}

// The blends `first..end` of each line.
type Stretches { first: LineInts, end: LineInts }

inline fn Spans.blends(self, lengths: LineFloats) -> Stretches {
  var found = Stretches { first: [0; lines], end: [0; lines] }
  for k in 0..lines {
    found.first[k] = i32((@from[k] * lengths[k]).ceil().to_int_clamped(0, 101))
    last = i32((@to[k] * lengths[k]).to_int_clamped(0, 101))
    found.end[k] = if @from[k] <= @to[k] { last + 1 } else { 0 }
  }

  found
}

// Counts and lists the blends in a strip of a plane that has no gaps. A blend's number then follows
// from its place, so all the lines are done at once, which is much quicker than asking the tally.
inline fn Walk.report(
  edit self,
  plane: Family,
  first_line: Share,
  maybe: Stretches,
  sure: Stretches,
) {
  wanted_first = i32(max(@found.first - plane.first, 0))
  wanted_end = i32(min(@found.end - plane.first, plane.size))
  var offsets = [i32(0); lines], counted: i32 = 0
  var before = Stretches { first: offsets, end: offsets }, after = copy before
  for k in 0..lines {
    // The offset is `blends_in_lines`, worked out in i32s so that it fits in one vector.
    line = i32(first_line) + i32(k)
    offsets[k] = (line * (2 * i32(plane.rest.steps) + 3 - line)) >> 1
    first = max(maybe.first[k], wanted_first -% offsets[k])
    end = max(first, min(maybe.end[k], wanted_end -% offsets[k]))
    sure_first = if @purpose is :count { min(max(sure.first[k], first), end) } else { end }
    sure_end = max(min(sure.end[k], end), sure_first)
    counted +%= sure_end -% sure_first
    (before.first[k], before.end[k]) = (first, sure_first)
    (after.first[k], after.end[k]) = (sure_end, end)
  }

  @found.counted += Int(counted)
  var pending =
    u64(bitmask_x16(k => (before.first[k] < before.end[k]) | (after.first[k] < after.end[k])))
  while pending != 0 {
    k = masks.first_set_bit(pending) % lines
    pending = masks.clear_first_set_bit(pending)
    @list(plane, first_line + k, offsets[k], before.first[k], before.end[k])
    @list(plane, first_line + k, offsets[k], after.first[k], after.end[k])

    // A count already includes the later lines.
    if @purpose is :list and @stop_if_full(plane, first_line + k + 1) { return }
  }

  _ = @stop_if_full(plane, min(first_line + lines, plane.rest.steps + 1))
}

// Does what `report` does, one line at a time, for a plane that the limits have left gaps in.
fn Walk.report_around_gaps(
  edit self,
  plane: Family,
  first_line: Share,
  maybe: Stretches,
  sure: Stretches,
) {
  for k in 0..min(lines, plane.rest.steps + 1 - first_line) {
    start = plane.first + @tally.ways_below(plane.rest, first_line + k)
    stop = plane.first + @tally.ways_below(plane.rest, first_line + k + 1)
    if start == stop { continue }

    // A place along the line becomes the number of the first allowed blend from there on.
    line = plane.rest.after(first_line + k)
    first = max(start + @tally.ways_below(line, maybe.first[k]), @found.first)
    end = min(start + @tally.ways_below(line, maybe.end[k]), @found.end)
    if first >= end { continue }
    var sure_first = end, sure_end = end
    if @purpose is :count {
      sure_first = (start + @tally.ways_below(line, sure.first[k])).clamp(first, end)
      sure_end = (start + @tally.ways_below(line, sure.end[k])).clamp(sure_first, end)
    }

    @found.counted += sure_end - sure_first
    if first < sure_first { @found.list.add_between(first, sure_first) }
    if sure_end < end { @found.list.add_between(sure_end, end) }
    if @found.list.size >= @enough { @found.end = min(@found.end, stop) }
  }
}

// Ends the walk after `done` of a plane's lines, if it has listed enough.
inline fn Walk.stop_if_full(edit self, plane: Family, done: Int) -> Bool {
  if @found.list.size < @enough { return false }
  @found.end = min(@found.end, plane.first + plane.blends_in_lines(done))
  true
}

// Shortlists the blends `first..end` of a line, which starts `offset` blends into its plane.
inline fn Walk.list(edit self, plane: Family, line: Int, offset: Int, first: Int, end: Int) {
  if first == end { return }
  (at, step) = (@shares.size - 3, @tally.step)
  @shares[at] = line * step
  @shares[at + 1] = first * step
  @shares[at + 2] = (plane.rest.steps - line - first) * step
  @found.list.add(Run { first: plane.first + offset + first, size: end - first }, @shares)
}

inline fn between(a: F32, b: F32, part: F32) -> F32 { (b - a).mul_add(part, a) }
