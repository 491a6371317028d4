// Lays out a table that may have millions of rows. unicode.format_table needs a Text for every
// cell at once, which takes many times the memory of the table that it prints.
import unicode

// A row of figures, which are ASCII and have no spaces. They're kept with a space between them.
pub type Row { figures: Text }

pub fn Row.of(figures: [Text]) -> Row { Row { figures: figures.join(" ") } }

// About this much text is handed over at a time.
const piece_size = 1 << 16

// Writes what unicode.format_table would, with the rows numbered from 1 in a first column that's
// aligned left, and the rest aligned right.
pub fn write_numbered<E>(headings: List<Text>, rows: [Row], write: fn(Str) fails E) {
  var widths = headings.map(shown_width)
  widths[0] = max(widths[0], "{rows.size}".size)
  for row in rows {
    for i, figure in row.figures.split(' ') { widths[i + 1] = max(widths[i + 1], figure.size) }
  }

  var text = heading_line(headings, widths)
  for number, row in rows {
    text.add("{number + 1}".pad_end(widths[0]))
    for i, figure in row.figures.split(' ') {
      for _ in figure.size..widths[i + 1] + 2 { text.push(' ') }
      text.add(figure)
    }

    text.push('\n')
    if text.size >= piece_size {
      write(text)
      text.clear()
    }
  }

  write(text)
}

// A table changes some characters, so this asks one how far it pads an empty cell.
fn shown_width(heading: Text) -> Size {
  unicode.format_table([["", "|"], [heading]], []).find_or_end('|') - 2
}

// Only a table knows how to pad any name. The row of zeros makes each of its columns as wide as the
// real rows need, and is then left off.
fn heading_line(headings: List<Text>, widths: [Size]) -> Text {
  lines = aligned([headings, widths.map(width => "0".repeat(width))])
  "{lines.cut('\n').0}\n"
}

// Lays out a short table. The first column holds labels, and the rest hold numbers.
pub fn aligned(rows: [List<Text>]) -> Text {
  var alignments = List.filled(rows[0].size, unicode.Align.right)
  alignments[0] = :left
  unicode.format_table(rows, alignments)
}
