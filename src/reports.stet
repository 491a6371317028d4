// The text that the command prints.
import unicode
import ./grains { Mass, one_percent }
import ./ledgers { Ledger }
import ./studies { Hundredths, Study }
import ./trials { Trial }

// Shows where one blend's dose is at each sampling time, beside the band for that time.
pub fn ledger_table(study: Study, trial: Trial, ledgers: [Ledger]) -> Text {
  var rows: List<List<Text>> = [
    ["minute", "solid", "dissolved", "withdrawn", "released", "low", "high", "band"],
  ]
  for i, ledger in ledgers {
    band = trial.intervals[i].band
    rows.push([
      "{study.timetable[i].minute}",
      percent(ledger.solid),
      percent(ledger.dissolved),
      percent(ledger.withdrawn),
      percent(ledger.released()),
      percent(band.low),
      percent(band.high),
      band.place(ledger.released()).name,
    ])
  }

  aligned(rows)
}

// The first column holds labels, and the rest hold numbers.
fn aligned(rows: [List<Text>]) -> Text {
  var alignments = List.filled(rows[0].size, unicode.Align.right)
  alignments[0] = :left
  unicode.format_table(rows, alignments)
}

fn percent(mass: Mass) -> Text {
  (Hundredths.from_ratio(mass, one_percent, :half_up) else panic("it's at most 100")).text()
}

test percent {
  0             => "0.00"
  123_449_999   => "12.34"
  123_450_000   => "12.35"
  1_000_000_000 => "100.00"
}
