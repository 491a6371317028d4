// Writes the rows of --csv straight from the lanes. They're the same as Reporter.csv_rows gives.
//
// Running the plain version on each row would take many times as long. So each row's shares
// and bands are checked as it's written, and the plain version works out the last row of each list.
import masks { Lane32, bitmask_x32 }
import cpu/simd512
import ./batches { Batch, Ints, LaneSet, has, width }
import ./costs { Cost }
import ./grains { Mass, hundredth }
import ./reports { Reporter }
import ./shortlists { Shortlist }
import ./similarity { Yardstick }
import ./sketches { Accuracy, Sketcher }
import ./trials { Interval }

// The text of a cell and its comma, first byte lowest, with its length in the top byte.
type Cell = u64

// A cell is stored as a whole word, though its text is no longer than this.
const cell_bytes = 8
const longest_cell = "100.00,"

// Every cell that there can be: the percentages from 0.00 to 100.00, the shares, and then each f2.
const first_share = 10_001
const first_f2 = first_share + 101

const cells: List<Cell> = List.filled_by(first_f2 + 1001, n => cell("{text_at(n)},"))

fn text_at(place: Size) -> Text {
  if place < first_share { return "{place / 100}.{(place % 100).zero_pad(2)}" }
  if place < first_f2 { "{place - first_share}" } else { similarity.text(place - first_f2) }
}

fn cell(text: Str) -> Cell {
  var packed = u64(text.size) << 56
  for i, byte in text.bytes { packed |= u64(byte) << (8 * i) }
  packed
}

// Each lane's place in `cells`.
type Column = [u32; width]

// Returns a row for each of the listed blends that passes.
pub fn rows(reporter: Reporter, sketcher: Sketcher, list: Shortlist) -> List<u8> {
  claim before write(written, lanes, _, _) {
    every k in 0..width {
      if has(lanes, k) {
        is_acceptable(written, k, list.grid.settings, reporter.trial.intervals)
      }
    }
  }

  // A sketch that rounds to the right hundredths could still give the wrong f2.
  claim before Sketcher.each_batch(accuracy: asked) {
    reporter.columns.yardstick is none or asked is :exact
  }

  yardstick = reporter.columns.yardstick
  prices = reporter.columns.prices
  through_gap = list.grid.settings + reporter.trial.intervals.size + 1
  column_count = through_gap + Int(yardstick is not none)
  var columns = List.filled(column_count, [u32(0); width]), text = List<u8>()
  var last: Size? = none
  cost_size = if prices is none { 0 } else { longest_cost.size }

  // This is room for one batch's rows, as `write` stores them.
  var scratch = List.filled((cell_bytes * column_count + cost_size) * width, u8(0))

  // This is room for every row, rounded up to a power of two. The allocator keeps spare blocks of
  // every size that it has given out, so it's best asked for few sizes.
  text.reserve(1 << ((longest_cell.size * column_count + cost_size) * list.size).bit_width())
  accuracy: Accuracy = if yardstick is none { :hundredths } else { :exact }
  sketcher.each_batch(list, accuracy, batch => {
    if batch.passing == 0 { return }
    fill(edit columns[..through_gap], batch)
    if yardstick is some(known) { columns[through_gap] = f2_column(known, batch) }
    if not are_acceptable(columns, batch.passing, list.grid.settings, reporter.trial.intervals) {
      panic("a row's shares don't total 100, or it's outside a band")
    }

    size = write(columns, batch.passing, prices.map(known => batch.costs(known)), edit scratch)
    text.extend(scratch[..size])
    last = batch.numbers[batch.passing.bit_width() - 1]
  })

  if last is some(number) and not ends_with_row(text, reporter.csv_row(number)) {
    panic("a row isn't the plain version's")
  }

  text
}

fn ends_with_row(text: [u8], row: [u8]) -> Bool {
  text.strip_suffix(row) is some(before) and (before.is_empty() or before.ends_with("\n"))
}

// Whether a lane's cells start with shares that total 100, and then percentages inside the bands. A
// study's bands are in whole hundredths, so rounding them changes nothing.
spec fn is_acceptable(
  columns: [Column],
  lane: Lane32,
  settings: Size,
  intervals: [Interval],
) -> Bool {
  columns.size > settings + intervals.size
    and are_shares(columns[..settings], lane, 100)
    and every i, interval in intervals {
      interval.band.low / hundredth
        <= columns[settings + i][lane]
        <= interval.band.high.ceil_div(hundredth)
    }
}

spec fn are_shares(columns: [Column], lane: Lane32, total: Int) -> Bool {
  (every column in columns { first_share <= column[lane] <= first_share + 100 })
    and columns.sum(column => column[lane] - first_share) == total
    and total <= 100
}

simd fn are_acceptable(
  columns: [Column],
  lanes: LaneSet,
  settings: Size,
  intervals: [Interval],
) -> Bool {
  require columns.size > settings + intervals.size
  claim every k in 0..width {
    if result and has(lanes, k) { is_acceptable(columns, k, settings, intervals) }
  }

  simd512.enable()

  var good = bitmask_x32(_ => true), total = [u32(0); width]
  for at, column in columns[..settings] {
    invariant every k in 0..width {
      if has(good, k) { are_shares(columns[..at], k, total[k]) }
    }

    for k in 0..width { total[k] +%= column[k] -% first_share }
    good = within(within(good, column, first_share, first_share + 100), total, 0, 100)
  }

  good = within(good, total, 100, 100)
  for i, interval in intervals {
    invariant every k in 0..width {
      if has(good, k) { is_acceptable(columns, k, settings, intervals[..i]) }
    }

    (low, high) = (interval.band.low / hundredth, interval.band.high.ceil_div(hundredth))
    good = within(good, columns[settings + i], u32(low), u32(high))
  }

  lanes & ~good == 0
}

inline fn within(lanes: LaneSet, column: Column, low: u32, high: u32) -> LaneSet {
  claim every k in 0..width {
    has(result, k) == (has(lanes, k) and low <= column[k] <= high)
  }

  lanes & bitmask_x32(k => (low <= column[k]) & (column[k] <= high))
}

simd fn fill(edit columns: [Column], batch: Batch) {
  simd512.enable()

  for i, shares in batch.shares {
    for k in 0..width {
      columns[i][k] = u32(first_share + shares[k].to_int_clamped(0, 100))
    }
  }

  for i, released in batch.released { columns[batch.shares.size + i] = rounded(released) }
  columns[columns.size - 1] = rounded(batch.gap)
}

// This wraps only in lanes that aren't passing, which are never written.
inline fn rounded(masses: Ints) -> Column {
  var column = [u32(0); width]
  for k in 0..width {
    column[k] = (u32.wrap(masses[k]) +% hundredth / 2) / hundredth
  }

  column
}

fn f2_column(yardstick: Yardstick, batch: Batch) -> Column {
  var column = [u32(0); width]
  for k in 0..width {
    if has(batch.passing, k) {
      column[k] = u32(first_f2 + yardstick.f2(batch.released.map(row => Mass(row[k]))))
    }
  }

  column
}

// Each cell is stored whole, and the next is written over its spare bytes. Returns the text's size.
fn write(columns: [Column], lanes: LaneSet, lane_costs: [Int; width]?, edit text: [u8]) -> Size {
  var at: Size = 0
  for k in 0..width {
    if not has(lanes, k) { continue }
    for column in columns {
      packed = cells[column[k]]
      text.store_le64(at, packed)
      at += Int(packed >> 56)
    }

    if lane_costs is some(known) { at += write_cost(known[k], edit text[at..]) }
    text[at - 1] = '\n'
  }

  at
}

const longest_cost = "1000000.00,"

// There are too many costs to have a cell ready for each. Returns the size of the text and its
// comma.
fn write_cost(cost: Cost, edit text: [u8]) -> Size {
  var left = costs.in_hundredths(cost), size: Size = "0.00,".size, too_large = 1000
  while left >= too_large { (size, too_large) = (size + 1, too_large * 10) }
  (text[size - 4], text[size - 1]) = ('.', ',')
  for at in reverse 0..size - 1 {
    if at == size - 4 { continue }
    text[at] = '0' + u8(left % 10)
    left /= 10
  }

  size
}
