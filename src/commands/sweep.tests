// The report and the CSV of a study with no limits or costs.
import server/scenarios { CommandResult, run_command }
import ../main { with_tool }
import ./inputs { example, leveled, sweep_report, with_sieved_before, with_timetable }

const report_of_20_readings: Str = embed "../../test/expected/report_of_20_readings.txt"

test "sweep shows the bands, the settings and the best blends" with scenarios {
  with_tool(() => {
    expect run_command("sweep study.json --step 5 --top 5{each("", " --plain")}")
      == CommandResult { stdout: sweep_report }
  })
}

test "among equal gaps, the blend that's closest over all the samples comes first" with scenarios {
  report = """
    % released  2 min   5 min  10 min  15 min  30 min  60 min
    high        69.00   86.00   99.00  100.00  100.00  100.00
    reference   59.00   76.00   89.00   95.00   96.00   96.00
    low         49.00   66.00   79.00   85.00   86.00   86.00
    all fine    97.56  100.00  100.00  100.00  100.00  100.00
    all medium  67.44   89.24   98.15   99.58  100.00  100.00
    all coarse  24.37   50.01   74.74   88.13   98.57  100.00

    Blends in steps of 5%: 231
    Inside every band: 88

    rank  fine  medium  coarse  2 min  5 min  10 min  15 min  30 min  60 min   gap
    1       30      30      40  59.01  76.32   88.96   94.83   99.38  100.00  4.00
    2       25      35      40  57.55  75.82   88.88   94.82   99.38  100.00  4.00
    3       40      15      45  59.81  75.33   87.92   94.27   99.31  100.00  4.00
    """

  with_tool(() => {
    expect run_command("sweep - --step 5 --top 3{each("", " --plain")}", input: leveled)
      == CommandResult { stdout: "{report}\n" }
  })
}

test "a screened sweep breaks a tie in gaps by the sum of squares" with scenarios {
  set_time_limit(120s)

  study = with_sieved_before(leveled, "medium")
  report = """
    % released  2 min   5 min  10 min  15 min  30 min  60 min
    high        69.00   86.00   99.00  100.00  100.00  100.00
    reference   59.00   76.00   89.00   95.00   96.00   96.00
    low         49.00   66.00   79.00   85.00   86.00   86.00
    all fine    97.56  100.00  100.00  100.00  100.00  100.00
    all sieved  23.11   50.87   82.33   96.42  100.00  100.00
    all medium  67.44   89.24   98.15   99.58  100.00  100.00
    all coarse  24.37   50.01   74.74   88.13   98.57  100.00

    Blends in steps of 2%: 23,426
    Inside every band: 9,983

    rank  fine  sieved  medium  coarse  2 min  5 min  10 min  15 min  30 min  60 min   gap
    1       30       0      30      40  59.01  76.32   88.96   94.83   99.38  100.00  4.00
    """

  with_tool(() => {
    expect run_command("sweep - --step 2 --top 1{each("", " --plain")}", input: study)
      == CommandResult { stdout: "{report}\n" }
  })
}

test "blends with the same curve come in dictionary order" with scenarios {
  sizes = `"diameters_um": [14, 22, 35, 55, 80], "mass_percent": [7, 23, 39, 24, 7]`
  var study = leveled.cut_text(`"settings"`).0
    + `"settings": [{"name": "medium", `
    + sizes
    + `}, {"name": "medium again", `
    + sizes
    + `}], "timetable"`
    + (leveled.cut_text(`"timetable"`).1 else panic("it has a timetable"))
  for high in [69, 86, 99] { study = study.replace("\"high\": {high}", `"high": 100`) }
  report = """
    % released         2 min   5 min  10 min  15 min  30 min  60 min
    high              100.00  100.00  100.00  100.00  100.00  100.00
    reference          59.00   76.00   89.00   95.00   96.00   96.00
    low                49.00   66.00   79.00   85.00   86.00   86.00
    all medium         67.44   89.24   98.15   99.58  100.00  100.00
    all medium again   67.44   89.24   98.15   99.58  100.00  100.00

    Blends in steps of 100%: 2
    Inside every band: 2

    rank  medium  medium again  2 min  5 min  10 min  15 min  30 min  60 min    gap
    1          0           100  67.44  89.24   98.15   99.58  100.00  100.00  13.24
    2        100             0  67.44  89.24   98.15   99.58  100.00  100.00  13.24
    """

  with_tool(() => {
    expect run_command("sweep - --step 100{each("", " --plain")}", input: study)
      == CommandResult { stdout: "{report}\n" }
  })
}

test "sweep exits with 1 if no blend passes" with scenarios {
  with_tool(() => {
    outcome = run_command("sweep - --step 20", input: example.replace("0.35", "0.1"))
    expect outcome.exit_code == 1
    expect outcome.stdout.ends_with("Blends in steps of 20%: 21\nInside every band: 0\n")
  })
}

test "--csv lists every passing blend, in the grid's order" with scenarios {
  heading = "fine,medium,coarse,5 min,10 min,15 min,30 min,60 min,120 min,gap\n"
  with_tool(() => {
    outcome = run_command("sweep study.json --step 5 --csv{each("", " --plain")}")
    expect outcome.exit_code == 0 and outcome.stdout.starts_with(heading)
    rows = outcome.stdout.trim_prefix(heading).lines()
    numbers = rows.map(row => row.split(',').map(cell => cell.to_float() else panic("a number")))
    expect rows.size == 24 and numbers.is_sorted()
    expect rows.has("30,15,55,37.34,47.24,53.05,65.10,77.97,89.76,2.76")
    expect run_command("sweep study.json --step 100 --csv")
      == CommandResult { exit_code: 1, stdout: heading }
  })
}

// --plain shares the loop over the grid, so comparing with it wouldn't show a skipped blend.
test "with open bands, --csv has every blend from the first to the last" with scenarios {
  open = example.cut_text(`"timetable"`).0
    + `"timetable": [{"minute": 0.01, "low": 0, "reference": 0, "high": 100}]}`
  var expected = List<Text>()
  for fine in 0..=100 by 2 {
    for medium in 0..=100 - fine by 2 { expected.push("{fine},{medium},{100 - fine - medium}") }
  }

  with_tool(() => {
    outcome = run_command("sweep - --step 2 --csv{each("", " --plain")}", input: open)
    rows = outcome.stdout.lines()
    expect rows[1..].map(row => row.split(',').list()[..3].join(",")) == expected
  })
}

test "a screened sweep of a probe's 20 readings keeps to narrow bands among open ones"
    with scenarios {
  set_time_limit(120s)

  references = [41, 51, 58, 63, 67, 70, 73, 75, 77, 79, 81, 83, 85, 86, 87, 88, 89, 90, 91, 91]
  samplings = List.filled_by(references.size, i => {
    (minute, reference) = (6 * (i + 1), references[i])
    (low, high) = if minute % 60 == 0 { (0, 100) } else { (reference - 1, reference + 1) }
    (minute, low, reference, high)
  })

  probed = with_sieved_before(example, "coarse").replace(`"sample_ml": 10`, `"sample_ml": 0`)
  with_tool(() => {
    expect run_command("sweep - --step 2 --top 2", input: with_timetable(probed, samplings))
      == CommandResult { stdout: report_of_20_readings }
  })
}
