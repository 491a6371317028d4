// Writes the rows of --csv straight from the lanes. They're the same as reports.csv_rows gives.
import ./batches { Batch, Ints, LaneSet, has, width }
import ./grains { hundredth }
import ./shortlists { Shortlist }
import ./sketches { Sketcher }

// The text of a cell and its comma, first byte lowest, with its length in the top byte.
type Cell = u64

const share_cells: List<Cell> = List.filled_by(101, share => cell("{share},"))

const percent_cells: List<Cell> =
  List.filled_by(10_001, n => cell("{n / 100}.{(n % 100).zero_pad(2)},"))

fn cell(text: Str) -> Cell {
  var packed = u64(text.size) << 56
  for i, byte in text.bytes { packed |= u64(byte) << (8 * i) }
  packed
}

// Returns a row for each of the listed blends that passes.
pub fn rows(sketcher: Sketcher, list: Shortlist) -> List<u8> {
  var text = List<u8>(), cells = List<[Cell; width]>()
  sketcher.each_batch(list, :hundredths, batch => {
    if batch.passing == 0 { return }
    cells.grow_to(batch.shares.size + batch.released.size + 1, [0; width])
    if text.is_empty() { text.reserve((list.size + width) * 8 * cells.size) }
    look_up(batch, edit cells)
    write(cells, batch.passing, edit text)
  })

  text
}

// Fills in a row of cells for each column.
simd fn look_up(batch: Batch, edit cells: [[Cell; width]]) {
  for i, shares in batch.shares {
    for k in 0..width { cells[i][k] = share_cells[shares[k].to_int_clamped(0, 100)] }
  }

  for i, released in batch.released {
    look_up_percents(released, batch.passing, edit cells[batch.shares.size + i])
  }

  look_up_percents(batch.gap, batch.passing, edit cells[cells.size - 1])
}

inline fn look_up_percents(masses: Ints, passing: LaneSet, edit cells: [Cell; width]) {
  var rounded = [u32(0); width]
  for k in 0..width {
    rounded[k] = if has(passing, k) { (u32(masses[k]) + hundredth / 2) / hundredth } else { 0 }
  }

  for k in 0..width { cells[k] = percent_cells[rounded[k]] }
}

// Each cell is stored whole, and the next is written over its spare bytes.
fn write(cells: [[Cell; width]], lanes: LaneSet, edit text: List<u8>) {
  var at = text.size
  text.grow_by(8 * cells.size * lanes.count_ones(), 0)
  for k in 0..width {
    if not has(lanes, k) { continue }
    for column in cells {
      text.store_le64(at, column[k])
      at += Int(column[k] >> 56)
    }

    text[at - 1] = '\n'
  }

  text.truncate(at)
}
