// The command line. This is the only module that reads or prints anything.
import cli
import io
import json
import ./blends { Blend, Share }
import ./plain
import ./reports
import ./studies { Study }
import ./trials { Trial }

// Simulates blends of milled powder dissolving in a test vessel.
data Options { command: Command }

type Command =
  | curve(study: cli.FileOrDash, shares: List<Share>)  // show one blend, given each setting's share

Options is cli.Cli { command as "COMMAND" }

table Mistake | message: LogLine {
  share_count | "give one share for each milling setting"
  share_total | "the shares must total 100"
}

type LostOutput { cause: io.Error }

fn main() -> u8 {
  options = cli.read<Options>("dissolve") catch e { return cli.report(e) }
  has_passed = run(options.command) catch e {
    return match e {
      Mistake(mistake) => io.report(2, "dissolve: {mistake.message}")
      io.Error(cause) => io.report(2, "dissolve: {cause}")
      json.Error(cause) => io.report(2, "dissolve: invalid study: {cause}")
      LostOutput(lost) if lost.cause.reason is :closed => 141  // As after `| head`.
      LostOutput(lost) => io.report(3, "dissolve: the output is incomplete: {lost.cause}")
    }
  }

  if has_passed { 0 } else { 1 }
}

// Returns whether any blend passed.
fn run(command: Command) -> Bool {
  match command {
    :curve(file, shares) => show_curve(read_study(file), shares)
  }
}

fn show_curve(study: Study, shares: List<Share>) -> Bool {
  if shares.size != study.settings.size { fail Mistake.share_count }
  blend = Blend.of(shares) else fail Mistake.share_total
  trial = Trial.new(study)
  ledgers = plain.curve(trial, blend)
  has_passed = plain.is_accepted(trial, ledgers)
  print(reports.ledger_table(study, trial, ledgers))
  print(if has_passed { "\nThe blend passes.\n" } else { "\nThe blend fails.\n" })
  has_passed
}

fn read_study(file: cli.FileOrDash) -> Study {
  studies.parse(io.reader_or_stdin(file.path()).read_all())
}

fn print(text: Str) {
  io.write_stdout(text) catch cause { fail LostOutput { cause } }
}
