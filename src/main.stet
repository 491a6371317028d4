// The command line. This is the only module that reads or prints anything.
import cli
import cores
import io
import json
import ./blends { Blend, Grid, Share, Step }
import ./columns { Columns, RepeatedHeading }
import ./costs { Prices }
import ./exports
import ./lanes { Simulator }
import ./plain
import ./plans { Plan }
import ./rankings
import ./reports { Reporter }
import ./screens { Screen, Sifted }
import ./similarity { Yardstick }
import ./sketches { Sketcher }
import ./studies { Study }
import ./sweeps { Sweep }
import ./tallies
import ./tradeoffs
import ./trials { Trial }

// Simulates blends of milled powder dissolving in a test vessel.
data Options { command: Command }

type Command =
  // find the blends that stay inside the bands
  | sweep(study: cli.FileOrDash, SweepOptions)
  // show one blend, given each setting's share
  | curve(study: cli.FileOrDash, shares: List<Share>, CurveOptions)

data SweepOptions {
  step: Step = 1,  // try shares that are multiples of N percent
  top: Size = 10,  // list the N passing blends closest to the reference
  csv: Bool,       // print every passing blend as CSV, in place of the report
  tradeoff: Bool,  // list the passing blends that none as cheap outranks, cheapest first
  f2: Bool,        // add a column for the similarity factor f2
  plain: Bool,     // simulate one blend at a time, without SIMD
}

data CurveOptions {
  f2: Bool,  // show the similarity factor f2
}

Options is cli.Cli { command as "COMMAND" }
SweepOptions is cli.Cli
CurveOptions is cli.Cli

table Mistake     | message: LogLine {
  share_count     | "give one share for each milling setting"
  share_total     | "the shares must total 100"
  too_many_blends | "there are too many blends to count, so use a larger --step"
  no_costs        | "--tradeoff needs a cost_per_kg for every setting"
  too_few_times   | "--f2 needs three sampling times up to the first reference of 85 or more"
}

type LostOutput { cause: io.Error }

fn main() -> u8 {
  options = cli.read<Options>("dissolve") catch e { return cli.report(e) }
  has_passed = run(options.command) catch e {
    return match e {
      Mistake(mistake) => io.report(2, "dissolve: {mistake.message}")
      io.Error(cause) => io.report(2, "dissolve: {cause}")
      json.Error(cause) => io.report(2, "dissolve: invalid study: {cause}")
      RepeatedHeading(repeat) => report_repeat(repeat)
      LostOutput(lost) if lost.cause.reason is :closed => 141  // As after `| head`.
      LostOutput(lost) => io.report(3, "dissolve: the output is incomplete: {lost.cause}")
    }
  }

  if has_passed { 0 } else { 1 }
}

// io.report would escape a quote in the name.
fn report_repeat(repeat: RepeatedHeading) -> u8 {
  opening = if repeat.has_f2 { "with --f2," } else { "invalid study:" }
  setting = "the setting \"{repeat.name}\""
  io.print_error("dissolve: {opening} {setting} would repeat another column's heading")
  2
}

// Returns whether any blend passed.
fn run(command: Command) -> Bool {
  match command {
    :sweep(file, options) => sweep(read_study(file), options)
    :curve(file, shares, options) => show_curve(read_study(file), shares, options)
  }
}

// Which of the passing blends a sweep lists.
type Selection = best(top: Size) | unbeaten(Prices) | all

fn SweepOptions.selection(self, prices: Prices?) -> Selection {
  if @tradeoff { return :unbeaten(prices else fail Mistake.no_costs) }
  if @csv { :all } else { :best(@top) }
}

fn sweep(study: Study, options: SweepOptions) -> Bool {
  // If --plain were ignored, every comparison with it would still pass. These are the only ways to
  // get a screen, a sketch or the lanes.
  claim if options.plain { Screen.new never called }
  claim if options.plain { Sketcher.new never called }
  claim if options.plain { Simulator.new never called }

  // Every kind of sweep is given just the allowed blends.
  claim before rankings.rank(grid: swept) { has_the_allowed_blends(swept, study, options.step) }
  claim before tradeoffs.trade_off(grid: swept) {
    has_the_allowed_blends(swept, study, options.step)
  }

  claim before print_all(_, swept) { has_the_allowed_blends(swept.grid, study, options.step) }

  // A sweep is refused as too large only if too many blends are allowed, and never runs if they
  // are. The figure is written out, so that a slip in tallies.most_blends would break this.
  spec is_too_large = tallies.blend_count(study.limits(), options.step) > 1 << 56
  claim if fails Mistake(:too_many_blends) { is_too_large }
  claim if is_too_large { fails Mistake(_) or fails RepeatedHeading(_) }

  // A sweep that's refused prints nothing.
  claim if fails Mistake(_) or fails RepeatedHeading(_) { print never called }

  // Without --f2, a sweep doesn't even ask whether the study has an f2.
  claim if not options.f2 { Yardstick.of never called }

  // Reading the study has already checked its names against every other heading.
  shown = Columns.of(study, yardstick_if(options.f2, study))
  if options.f2 { shown.refuse_repeats() }
  grid = Grid.new(study.limits(), options.step) else fail Mistake.too_many_blends
  selection = options.selection(shown.prices)
  reporter = Reporter { trial: Trial.new(study), grid, columns: shown }
  plan = Plan { is_plain: options.plain }

  // This comes first, so that nobody waits for a huge sweep without knowing its size.
  print(
    if options.csv { reporter.csv_heading() } else { reporter.introduction(study.has_limits()) }
  )

  (pass_count, listed) = match selection {
    :all => return print_all(reporter, Sweep.new(reporter.trial, grid, plan))
    :best(top) => {
      ranking = rankings.rank(reporter.trial, grid, plan, top)
      (ranking.pass_count, take ranking.best)
    }
    :unbeaten(prices) => {
      found = tradeoffs.trade_off(reporter.trial, grid, prices, plan)
      (found.pass_count, found.offers.map(offer => offer.pass))
    }
  }

  if options.csv {
    print(reporter.csv_rows(listed))
  } else {
    reporter.write_results(pass_count, listed, text => print(text))
  }

  pass_count > 0
}

spec fn has_the_allowed_blends(grid: Grid, study: Study, step: Step) -> Bool {
  every blend: Blend {
    grid.has(blend) == (study.allows(blend) and every share in blend.shares { share % step == 0 })
  }
}

// Prints a row of CSV for every passing blend, and returns whether there were any. Cores work out
// the parts and take turns to print them, so that printing holds none of them up.
fn print_all(reporter: Reporter, swept: Sweep) -> Bool {
  (has_passed, _) = cores.fold_stream(
    0,
    (edit next) => {
      if next == swept.grid.size { return none }
      sifted = swept.sift(next, swept.grid.size, :list)
      next = sifted.end
      sifted
    },
    :in_order,
    false,
    (take sifted) => csv_rows(reporter, swept, sifted),
    (edit has_passed, take rows) => {
      if rows.is_empty() { return }
      has_passed = true
      print(rows)
    },
  )

  has_passed
}

fn csv_rows(reporter: Reporter, swept: Sweep, sifted: Sifted) -> List<u8> {
  if swept.sketcher() is some(sketcher) {
    swept.audit(sifted, :list)
    exports.rows(reporter, sketcher, sifted.list)
  } else {
    reporter.csv_rows(plain.passes(reporter.trial, swept.grid, sifted.first, sifted.end))
      .into_bytes()
  }
}

fn show_curve(study: Study, shares: List<Share>, options: CurveOptions) -> Bool {
  claim if fails Mistake(_) { print never called }
  claim if not options.f2 { Yardstick.of never called }

  yardstick = yardstick_if(options.f2, study)
  if shares.size != study.settings.size { fail Mistake.share_count }
  blend = Blend.of(shares) else fail Mistake.share_total
  trial = Trial.new(study)
  ledgers = plain.curve(trial, blend)
  has_passed = plain.is_accepted(trial, ledgers)
  print(reports.ledger_table(study, trial, ledgers))
  print(if has_passed { "\nThe blend passes.\n" } else { "\nThe blend fails.\n" })
  if yardstick is some(known) { print("Similarity (f2): {reports.f2(known, ledgers)}\n") }
  if study.prices() is some(prices) { print("Cost per kg: {costs.text(prices.cost(blend))}\n") }
  if not study.limits().allow(blend) { print("The blend is outside the limits.\n") }
  has_passed
}

fn yardstick_if(is_wanted: Bool, study: Study) -> Yardstick? {
  if not is_wanted { return none }
  yardstick = Yardstick.of(study.timetable) else fail Mistake.too_few_times
  yardstick
}

fn read_study(file: cli.FileOrDash) -> Study {
  studies.parse(io.reader_or_stdin(file.path()).read_all())
}

fn print(text: [u8]) {
  io.write_stdout(text) catch cause { fail LostOutput { cause } }
}
