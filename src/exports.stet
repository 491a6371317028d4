// Writes the rows of --csv straight from the lanes. They're the same as reports.csv_rows gives.
import cpu/simd512
import ./batches { Batch, Ints, LaneSet, has, width }
import ./grains { hundredth }
import ./shortlists { Shortlist }
import ./sketches { Sketcher }

// The text of a cell and its comma, first byte lowest, with its length in the top byte.
type Cell = u64

// Every cell that there can be: the percentages from 0.00 to 100.00, and then the shares.
const first_share = 10_001

const cells: List<Cell> = List.filled_by(first_share + 101, n => {
  cell(if n < first_share { "{n / 100}.{(n % 100).zero_pad(2)}," } else { "{n - first_share}," })
})

fn cell(text: Str) -> Cell {
  var packed = u64(text.size) << 56
  for i, byte in text.bytes { packed |= u64(byte) << (8 * i) }
  packed
}

// Each lane's place in `cells`.
type Column = [u32; width]

// Returns a row for each of the listed blends that passes.
pub fn rows(sketcher: Sketcher, list: Shortlist) -> List<u8> {
  column_count = list.grid.settings + sketcher.simulator.intervals.size + 1
  var columns = List.filled(column_count, [u32(0); width]), text = List<u8>()
  var scratch = List.filled(8 * column_count * width, u8(0))

  // The allocator keeps spare blocks of every size that it has given out, so this asks for few
  // sizes.
  text.reserve(1 << (7 * column_count * list.size).bit_width())
  sketcher.each_batch(list, :hundredths, batch => {
    fill(edit columns, batch)
    size = write(columns, batch.passing, edit scratch)
    text.extend(scratch[..size])
  })

  text
}

simd fn fill(edit columns: [Column], batch: Batch) {
  simd512.enable()

  for i, shares in batch.shares {
    for k in 0..width {
      columns[i][k] = u32(first_share + shares[k].to_int_clamped(0, 100))
    }
  }

  for i, released in batch.released { columns[batch.shares.size + i] = rounded(released) }
  columns[columns.size - 1] = rounded(batch.gap)
}

// This wraps only in lanes that aren't passing, which are never written.
inline fn rounded(masses: Ints) -> Column {
  var column = [u32(0); width]
  for k in 0..width {
    column[k] = (u32.wrap(masses[k]) +% hundredth / 2) / hundredth
  }

  column
}

// Each cell is stored whole, and the next is written over its spare bytes. Returns the text's size.
fn write(columns: [Column], lanes: LaneSet, edit text: [u8]) -> Size {
  var at: Size = 0
  for k in 0..width {
    if not has(lanes, k) { continue }
    for column in columns {
      packed = cells[column[k]]
      text.store_le64(at, packed)
      at += Int(packed >> 56)
    }

    text[at - 1] = '\n'
  }

  at
}
