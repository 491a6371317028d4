// The text that the command prints.
import csv
import parallel
import ./blends { Blend, Grid }
import ./columns { Columns }
import ./costs
import ./grains { Mass, one_percent }
import ./ledgers { Ledger }
import ./listings { Row, aligned }
import ./plain
import ./similarity { Yardstick }
import ./studies { Hundredths, Study }
import ./trials { Pass, Trial }

// Writes what a sweep finds, as a report or as CSV.
pub data Reporter { trial: Trial, grid: Grid, columns: Columns }

// Shows the bands, the curve of each setting by itself, and the size of the sweep.
pub fn Reporter.introduction(self, has_limits: Bool) -> Text {
  bands = @trial.bands()
  var rows: List<List<Text>> = [
    labeled("% released", @columns.times),
    labeled("high", bands.map(band => percent(band.high))),
    labeled("reference", bands.map(band => percent(band.reference))),
    labeled("low", bands.map(band => percent(band.low))),
  ]

  for i, name in @columns.names {
    ledgers = plain.curve(@trial, Blend.unmixed(@grid.settings, i))
    rows.push(labeled("all {name}", released_cells(ledgers)))
  }

  unlimited = @grid.unlimited_size?.with_commas() else "too many to count"
  var text = "{aligned(rows)}\nBlends in steps of {@grid.step}%: {unlimited}\n"
  if has_limits { text.add("Within the limits: {@grid.size.with_commas()}\n") }
  text
}

// Writes the count and the ranked list, a piece at a time.
pub fn Reporter.write_results<E>(self, pass_count: Size, listed: [Pass], write: fn(Str) fails E) {
  rows = parallel.map(listed, pass => Row.of(@pass_cells(pass)))
  write("Inside every band: {pass_count.with_commas()}\n")
  if rows.is_empty() { return }
  write("\n")
  listings.write_numbered(labeled(columns.rank, @columns.headings()), rows, write)
}

pub fn Reporter.csv_heading(self) -> Text { as_csv([@columns.headings()]) }

// This is for --plain and --tradeoff. Otherwise exports.stet writes the rows.
pub fn Reporter.csv_rows(self, passes: [Pass]) -> Text {
  as_csv(parallel.map(passes, pass => @pass_cells(pass)))
}

// Returns the row of a blend that a sweep has passed.
pub fn Reporter.csv_row(self, number: Size) -> Text {
  blend = @grid.blend(number)
  as_csv([@blend_cells(blend, plain.curve(@trial, blend))])
}

// A sweep keeps no curves, so the plain version works out each one that's @columns.
fn Reporter.pass_cells(self, pass: Pass) -> List<Text> {
  blend = @grid.blend(pass.number)
  ledgers = plain.curve(@trial, blend)
  if plain.gap(@trial, ledgers) != pass.gap or plain.squares(@trial, ledgers) != pass.squares {
    panic("the sweep and the plain version disagree about how close a blend is")
  }

  @blend_cells(blend, ledgers)
}

fn Reporter.blend_cells(self, blend: Blend, ledgers: [Ledger]) -> List<Text> {
  claim plain.stays_in_bands(@trial, ledgers)

  if not plain.is_accepted(@trial, ledgers) {
    panic("the sweep passed a blend that the plain version fails")
  }

  var cells = blend.shares.map(share => "{share}") + released_cells(ledgers)
  cells.push(percent(plain.gap(@trial, ledgers)))
  if @columns.yardstick is some(known) { cells.push(f2(known, ledgers)) }
  if @columns.prices is some(known) { cells.push(costs.text(known.cost(blend))) }
  cells
}

// Shows where one blend's dose is at each sampling time, beside the band for that time.
pub fn ledger_table(study: Study, trial: Trial, ledgers: [Ledger]) -> Text {
  var rows: List<List<Text>> = [
    ["minute", "solid", "dissolved", "withdrawn", "released", "low", "high", "band"],
  ]
  for i, ledger in ledgers {
    band = trial.intervals[i].band
    rows.push([
      "{study.timetable[i].minute}",
      percent(ledger.solid),
      percent(ledger.dissolved),
      percent(ledger.withdrawn),
      percent(ledger.released()),
      percent(band.low),
      percent(band.high),
      band.place(ledger.released()).name,
    ])
  }

  aligned(rows)
}

pub fn f2(yardstick: Yardstick, ledgers: [Ledger]) -> Text {
  similarity.text(yardstick.f2(ledgers.map(ledger => ledger.released())))
}

fn released_cells(ledgers: [Ledger]) -> List<Text> {
  ledgers.map(ledger => percent(ledger.released()))
}

fn labeled(label: Str, take cells: List<Text>) -> List<Text> {
  cells.insert(0, label)
  cells
}

fn as_csv(rows: [List<Text>]) -> Text {
  var writer = csv.Writer.for_people(',', line_ending: :lf)
  for row in rows { writer.write_row(row) }
  writer.take_text()
}

fn percent(mass: Mass) -> Text {
  (Hundredths.from_ratio(mass, one_percent, :half_up) else panic("it's at most 100")).text()
}

test percent {
  0             => "0.00"
  123_449_999   => "12.34"
  123_450_000   => "12.35"
  1_000_000_000 => "100.00"
}
