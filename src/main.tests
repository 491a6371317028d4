// These tests run the real main on a simulated machine.
import server/scenarios { CommandResult, run_command, start_command }

const example: Str = embed "../examples/study.json"

fn with_tool(scene: fn()) {
  scenarios.run(main, autostart: false, files: [("study.json", example)], scene)
}

fn refusal(message: Str) -> CommandResult {
  CommandResult { exit_code: 2, stderr: "dissolve: {message}\n" }
}

const sweep_report: Str = embed "../test/sweep.out"

test "sweep shows the bands, the settings and the best blends" with scenarios {
  with_tool(() => {
    expect run_command("sweep study.json --step 5 --top 5{each("", " --plain")}")
      == CommandResult { stdout: sweep_report }
  })
}

// Its reference levels off at 96% while every blend reaches 100, so many have a gap of exactly 4.
const leveled: Str = embed "../test/leveled.json"

test "among equal gaps, the blend that's closest over all the samples comes first" with scenarios {
  report = """
    % released  2 min   5 min  10 min  15 min  30 min  60 min
    high        69.00   86.00   99.00  100.00  100.00  100.00
    reference   59.00   76.00   89.00   95.00   96.00   96.00
    low         49.00   66.00   79.00   85.00   86.00   86.00
    all fine    97.56  100.00  100.00  100.00  100.00  100.00
    all medium  67.44   89.24   98.15   99.58  100.00  100.00
    all coarse  24.37   50.01   74.74   88.13   98.57  100.00

    Blends in steps of 5%: 231
    Inside every band: 88

    rank  fine  medium  coarse  2 min  5 min  10 min  15 min  30 min  60 min   gap
    1       30      30      40  59.01  76.32   88.96   94.83   99.38  100.00  4.00
    2       25      35      40  57.55  75.82   88.88   94.82   99.38  100.00  4.00
    3       40      15      45  59.81  75.33   87.92   94.27   99.31  100.00  4.00
    """

  with_tool(() => {
    expect run_command("sweep - --step 5 --top 3{each("", " --plain")}", input: leveled)
      == CommandResult { stdout: "{report}\n" }
  })
}

test "it does in a grid that's large enough to be screened" with scenarios {
  set_time_limit(120s)

  sieved = `"name": "sieved", "diameters_um": [60, 75, 90], "mass_percent": [25, 50, 25]`
  study = leveled.replace(`"name": "medium"`, sieved + `}, {"name": "medium"`)
  report = """
    % released  2 min   5 min  10 min  15 min  30 min  60 min
    high        69.00   86.00   99.00  100.00  100.00  100.00
    reference   59.00   76.00   89.00   95.00   96.00   96.00
    low         49.00   66.00   79.00   85.00   86.00   86.00
    all fine    97.56  100.00  100.00  100.00  100.00  100.00
    all sieved  23.11   50.87   82.33   96.42  100.00  100.00
    all medium  67.44   89.24   98.15   99.58  100.00  100.00
    all coarse  24.37   50.01   74.74   88.13   98.57  100.00

    Blends in steps of 2%: 23,426
    Inside every band: 9,983

    rank  fine  sieved  medium  coarse  2 min  5 min  10 min  15 min  30 min  60 min   gap
    1       30       0      30      40  59.01  76.32   88.96   94.83   99.38  100.00  4.00
    """

  with_tool(() => {
    expect run_command("sweep - --step 2 --top 1{each("", " --plain")}", input: study)
      == CommandResult { stdout: "{report}\n" }
  })
}

test "blends with the same curve come in dictionary order" with scenarios {
  sizes = `"diameters_um": [14, 22, 35, 55, 80], "mass_percent": [7, 23, 39, 24, 7]`
  var study = leveled.cut_text(`"settings"`).0
    + `"settings": [{"name": "medium", `
    + sizes
    + `}, {"name": "medium again", `
    + sizes
    + `}], "timetable"`
    + (leveled.cut_text(`"timetable"`).1 else panic("it has a timetable"))
  for high in [69, 86, 99] { study = study.replace("\"high\": {high}", `"high": 100`) }
  report = """
    % released         2 min   5 min  10 min  15 min  30 min  60 min
    high              100.00  100.00  100.00  100.00  100.00  100.00
    reference          59.00   76.00   89.00   95.00   96.00   96.00
    low                49.00   66.00   79.00   85.00   86.00   86.00
    all medium         67.44   89.24   98.15   99.58  100.00  100.00
    all medium again   67.44   89.24   98.15   99.58  100.00  100.00

    Blends in steps of 100%: 2
    Inside every band: 2

    rank  medium  medium again  2 min  5 min  10 min  15 min  30 min  60 min    gap
    1          0           100  67.44  89.24   98.15   99.58  100.00  100.00  13.24
    2        100             0  67.44  89.24   98.15   99.58  100.00  100.00  13.24
    """

  with_tool(() => {
    expect run_command("sweep - --step 100{each("", " --plain")}", input: study)
      == CommandResult { stdout: "{report}\n" }
  })
}

test "sweep exits with 1 if no blend passes" with scenarios {
  with_tool(() => {
    outcome = run_command("sweep - --step 20", input: example.replace("0.35", "0.1"))
    expect outcome.exit_code == 1
    expect outcome.stdout.ends_with("Blends in steps of 20%: 21\nInside every band: 0\n")
  })
}

test "--csv lists every passing blend, in the grid's order" with scenarios {
  heading = "fine,medium,coarse,5 min,10 min,15 min,30 min,60 min,120 min,gap\n"
  with_tool(() => {
    outcome = run_command("sweep study.json --step 5 --csv{each("", " --plain")}")
    expect outcome.exit_code == 0 and outcome.stdout.starts_with(heading)
    rows = outcome.stdout.trim_prefix(heading).lines()
    numbers = rows.map(row => row.split(',').map(cell => cell.to_float() else panic("a number")))
    expect rows.size == 24 and numbers.is_sorted()
    expect rows.has("30,15,55,37.34,47.24,53.05,65.10,77.97,89.76,2.76")
    expect run_command("sweep study.json --step 100 --csv")
      == CommandResult { exit_code: 1, stdout: heading }
  })
}

// --plain shares the loop over the grid, so comparing with it wouldn't show a skipped blend.
test "with open bands, --csv has every blend from the first to the last" with scenarios {
  open = example.cut_text(`"timetable"`).0
    + `"timetable": [{"minute": 0.01, "low": 0, "reference": 0, "high": 100}]}`
  var expected = List<Text>()
  for fine in 0..=100 by 2 {
    for medium in 0..=100 - fine by 2 { expected.push("{fine},{medium},{100 - fine - medium}") }
  }

  with_tool(() => {
    outcome = run_command("sweep - --step 2 --csv{each("", " --plain")}", input: open)
    rows = outcome.stdout.lines()
    expect rows[1..].map(row => row.split(',').list()[..3].join(",")) == expected
  })
}

test "a setting's name can't break the CSV or run as a formula" with scenarios {
  with_tool(() => {
    outcome = run_command("sweep - --step 100 --csv", input: example.replace("fine", "=a,b"))
    expect outcome.stdout.starts_with(`"'=a,b",`)
  })
}

test "the CSV keeps the ' on a mesh size" with scenarios {
  rows = """
    "'-200 mesh","'+100 mesh","coarse","5 min","10 min","15 min","30 min","60 min","120 min","gap"
    20,40,40,37.15,49.58,56.57,69.98,81.72,91.71,4.71
    40,0,60,40.41,48.76,53.52,64.17,76.84,89.12,4.41
    """

  study = example.replace("fine", "-200 mesh").replace("medium", "+100 mesh")
  with_tool(() => {
    expect run_command("sweep - --step 20 --csv", input: study)
      == CommandResult { stdout: "{rows}\n" }
  })
}

fn leveled_with_names(fine: Str, medium: Str, coarse: Str) -> Text {
  leveled.replace("fine", fine).replace("medium", medium).replace("coarse", coarse)
}

test "a name that matches another heading is refused, and given as written" with scenarios {
  (study, name) = each(
    (leveled_with_names("20 min", "5 min", "coarse"), "5 min"),
    (leveled_with_names("fine", " Gap ", "coarse"), " Gap "),
    (leveled_with_names("fine", "medium", "FINE "), "FINE "),
    (leveled_with_names("RANK", "gap", "2 min"), "RANK"),
    (leveled_with_names(`1\" µ`, `1\" µ`, "coarse"), `1" µ`),
  )

  command = each("sweep -", "sweep - --step 25 --csv", "sweep - --plain", "curve - 30 30 40")
  with_tool(() => {
    expect run_command(command, input: study)
      == refusal("invalid study: the setting \"{name}\" would repeat another column's heading")
  })
}

test "a name may be a time at which there's no sample" with scenarios {
  rows = """
    20 min,milled 5 min,coarse,2 min,5 min,10 min,15 min,30 min,60 min,gap
    0,75,25,56.73,79.28,92.07,96.53,99.61,100.00,4.00
    25,25,50,53.23,71.85,86.51,93.66,99.24,100.00,5.77
    25,50,25,64.01,81.79,92.48,96.60,99.61,100.00,5.79
    50,0,50,60.62,74.35,86.88,93.70,99.23,100.00,4.00
    """

  study = leveled_with_names("20 min", "milled 5 min", "coarse")
  with_tool(() => {
    expect run_command("sweep - --step 25 --csv{each("", " --plain")}", input: study)
      == CommandResult { stdout: "{rows}\n" }
  })
}

test "a grid that can't be swept is refused" with scenarios {
  var more = `"settings": [`
  for i in 0..12 {
    more += `{"diameters_um": [9], "mass_percent": [100], "name": "` + "{i}" + `"},`
  }

  with_tool(() => {
    expect run_command("sweep -", input: example.replace(`"settings": [`, more))
      == refusal("there are too many blends to count, so use a larger --step")
    outcome = run_command("sweep study.json --step {each(0, 3, 200)}")
    expect outcome.exit_code == 2 and outcome.stderr.contains("must divide 100")
  })
}

const curve_report: Str = embed "../test/curve.out"

test "curve shows a blend's ledger and verdict" with scenarios {
  with_tool(() => {
    expect run_command("curve study.json 25 30 45") == CommandResult { stdout: curve_report }
    expect run_command("curve - 25 30 45", input: example) == CommandResult { stdout: curve_report }

    too_fine = run_command("curve study.json 100 0 0")
    expect too_fine.exit_code == 1
    expect too_fine.stdout.count("above") == 5
    expect too_fine.stdout.ends_with("inside\n\nThe blend fails.\n")
    expect run_command("curve study.json 0 0 100").stdout.count("below") == 5
  })
}

// Gives each of a study's fine, medium and coarse settings more fields, unless they're "".
fn with_fields(study: Str, fine: Str, medium: Str, coarse: Str) -> Text {
  var changed = "{study}"
  for (name, fields) in [("fine", fine), ("medium", medium), ("coarse", coarse)] {
    if fields != "" {
      changed = changed.replace("\"{name}\"", "\"{name}\", {fields}")
    }
  }

  changed
}

fn with_max_settings(study: Str, most: Int) -> Text {
  study.replace(`"settings"`, "\"max_settings\": {most}, \"settings\"")
}

test "--csv has just the allowed blends, though the limits aren't on the step" with scenarios {
  rows = """
    cost,medium,coarse,5 min,10 min,15 min,30 min,60 min,120 min,gap
    25,20,55,35.15,45.57,51.87,64.60,77.90,89.78,3.13
    30,10,60,35.95,45.34,51.06,63.16,76.70,89.18,3.94
    30,15,55,37.34,47.24,53.05,65.10,77.97,89.76,2.76
    30,20,50,38.73,49.14,55.03,67.08,79.28,90.36,3.36
    35,10,55,39.55,48.94,54.27,65.62,78.06,89.73,3.55
    35,15,50,40.92,50.85,56.25,67.61,79.38,90.34,4.92
    """

  study = with_fields(
    example,
    `"min_share": 22, "max_share": 35`,
    `"min_share": 10, "max_share": 24`,
    "",
  ).replace("fine", "cost")
  with_tool(() => {
    expect run_command("sweep - --step 5 --csv{each("", " --plain")}", input: study)
      == CommandResult { stdout: "{rows}\n" }
  })
}

test "limits may allow no blend" with scenarios {
  report = """
    % released  5 min  10 min  15 min  30 min  60 min  120 min
    high        41.00   53.00   60.00   72.00   83.00   100.00
    reference   36.00   48.00   55.00   67.00   78.00    87.00
    low         31.00   43.00   50.00   62.00   73.00    85.00
    all fine    82.90   91.33   96.14   98.72  100.00   100.00
    all medium  39.70   57.85   67.05   83.98   92.47    98.47
    all coarse  10.99   20.50   28.70   46.43   67.75    85.96

    Blends in steps of 1%: 5,151
    Within the limits: 0
    Inside every band: 0
    """

  study = with_max_settings(
    with_fields(example, `"max_share": 49`, `"max_share": 0`, `"max_share": 50`),
    5,
  )
  mode = each("", " --plain")
  with_tool(() => {
    expect run_command("sweep -{mode}", input: study)
      == CommandResult { exit_code: 1, stdout: "{report}\n" }
    rows = run_command("sweep - --csv{mode}", input: study)
    expect rows.exit_code == 1 and rows.stdout.lines().size == 1
  })
}

test "a limit that's at its default adds a line to the report, and changes nothing else"
    with scenarios {
  study = each(
    with_max_settings(example, 3),
    with_fields(example, `"min_share": 0`, "", ""),
    with_fields(example, "", "", `"max_share": 100`),
  )

  with_tool(() => {
    expect run_command("sweep - --step 5 --top 5", input: study)
      == CommandResult { stdout: sweep_report.replace("231\n", "231\nWithin the limits: 231\n") }
  })
}

const twelve_report: Str = embed "../test/twelve.out"

test "a sweep of twelve settings, two at a time, never meets the other blends" with scenarios {
  set_time_limit(120s)

  var settings = List<Text>()
  for i, size in [6, 9, 12, 16, 21, 27, 35, 45, 58, 75, 95, 120] {
    sizes = "\"diameters_um\": [{size}, {2 * size}], \"mass_percent\": [60, 40]"
    settings.push("\{\"name\": \"m{i + 1}\", {sizes}}")
  }

  study = example.cut_text(`"settings"`).0
    + "\"max_settings\": 2, \"settings\": [{settings.join(", ")}], \"timetable\""
    + (example.cut_text(`"timetable"`).1 else panic("it has a timetable"))
  with_tool(() => {
    expect run_command("sweep - --top 2{each("", " --plain")}", input: study)
      == CommandResult { stdout: twelve_report }
  })
}

// Returns a study whose settings go evenly from 8 to 120 micrometers. `fields` gives each of them
// more fields, each after a comma.
fn graded(count: Size, fields: fn(Size) -> Text) -> Text {
  settings = List.filled_by(count, i => {
    size = (80.0 * F64(15).pow(F64(i) / F64(count - 1))).round() / 10.0
    sizes = "\"diameters_um\": [{size}, {(1.6 * size).to_fixed(1)}], \"mass_percent\": [60, 40]"
    "\{\"name\": \"m{i + 1}\", {sizes}{fields(i)}}"
  })

  with_timetable(example.cut_text(`"settings"`).0 + "\"settings\": [{settings.join(", ")}], ", [
    (5, 31, 36, 41),
    (15, 50, 55, 60),
    (30, 62, 67, 72),
    (60, 73, 78, 83),
  ])
}

const fourteen_report: Str = embed "../test/fourteen.out"
const fifteen_report: Str = embed "../test/fifteen.out"
const twenty_four_report: Str = embed "../test/twenty_four.out"

test "a few allowed blends are swept, whether or not the others can be counted" with scenarios {
  set_time_limit(120s)

  (count, options, report) = each(
    (14, "--top 2", fourteen_report),
    (15, "--top 3", fifteen_report),
    (24, "--top 1 --f2", twenty_four_report),
  )

  with_tool(() => {
    expect run_command("sweep - {options}", input: with_max_settings(graded(count, _ => ""), 2))
      == CommandResult { stdout: report }
  })
}

const fifteen_tradeoff: Str = embed "../test/fifteen_tradeoff.out"

test "so they are with --tradeoff, --csv and --plain" with scenarios {
  set_time_limit(120s)

  prices = [140, 118, 99, 83, 70, 59, 50, 42, 35, 30, 25, 21, 18, 15, 12]
  study = graded(15, i => {
    ", \"cost_per_kg\": {prices[i]}, \"min_share\": 20{if i == 1 { `, "max_share": 0` } else { "" }}"
  })

  with_tool(() => {
    expect run_command(
      "sweep - --tradeoff --csv{each("", " --plain")}",
      input: with_max_settings(study, 2),
    ) == CommandResult { stdout: fifteen_tradeoff }
  })
}

const thirty_four_report: Str = embed "../test/thirty_four.out"

// Half of the dose could be shared among these settings in more than 2^63 ways.
test "so they are if only max_share cuts them down" with scenarios {
  set_time_limit(120s)

  study = with_timetable(graded(34, _ => `, "max_share": 3`), [
    (5, 43, 44, 45),
    (15, 61, 62, 63),
    (30, 72, 73, 74),
    (60, 82, 83, 84),
  ])

  with_tool(() => {
    expect run_command("sweep - --top 0{each("", " --plain")}", input: study)
      == CommandResult { stdout: thirty_four_report }
  })
}

test "limits may allow none of too many blends to count" with scenarios {
  study = with_max_settings(graded(15, _ => `, "max_share": 49`), 2)
  start = fifteen_report.cut_text("Within").0
  with_tool(() => {
    expect run_command("sweep -", input: study) == CommandResult {
      exit_code: 1,
      stdout: "{start}Within the limits: 0\nInside every band: 0\n",
    }
  })
}

test "a sweep is refused if its limits still allow too many blends" with scenarios {
  study = with_max_settings(graded(15, _ => `, "cost_per_kg": 1`), 14)
  with_tool(() => {
    expect run_command(
      "sweep -{each("", " --csv", " --tradeoff", " --f2", " --plain")}",
      input: study,
    ) == refusal("there are too many blends to count, so use a larger --step")
  })
}

test "curve says if a blend is outside the limits, and keeps its verdict" with scenarios {
  outside = "The blend is outside the limits.\n"
  with_tool(() => {
    for (study, note) in [
      (with_max_settings(example, 2), outside),
      (with_max_settings(example, 3), ""),
      (with_fields(example, `"min_share": 26`, "", ""), outside),
      (with_fields(example, `"min_share": 25`, "", `"max_share": 45`), ""),
      (with_fields(example, "", "", `"max_share": 44`), outside),
    ] {
      expect run_command("curve - 25 30 45", input: study)
        == CommandResult { stdout: "{curve_report}{note}" }
    }

    failed = run_command("curve - 100 0 0", input: with_fields(example, `"max_share": 0`, "", ""))
    expect failed.exit_code == 1 and failed.stdout.ends_with("The blend fails.\n{outside}")
  })
}

test "curve gives a blend's cost" with scenarios {
  report = """
    minute  solid  dissolved  withdrawn  released    low    high    band
    5       61.89      38.11       0.00     38.11  31.00   41.00  inside
    10      52.50      47.07       0.42     47.50  43.00   53.00  inside
    15      47.02      52.03       0.95     52.98  50.00   60.00  inside
    30      35.37      63.10       1.52     64.63  62.00   72.00  inside
    60      22.49      75.28       2.23     77.51  73.00   83.00  inside
    120     10.50      86.44       3.06     89.50  85.00  100.00  inside

    The blend passes.
    Cost per kg: 1106.39
    The blend is outside the limits.
    """

  study = with_fields(
    example,
    `"cost_per_kg": 1292.5, "max_share": 32`,
    `"cost_per_kg": 1030.25, "min_share": 15`,
    `"cost_per_kg": 1012`,
  )
  with_tool(() => {
    expect run_command("curve - 33 10 57", input: study) == CommandResult { stdout: "{report}\n" }
  })
}

fn with_costs(study: Str, fine: Str, medium: Str, coarse: Str) -> Text {
  field = `"cost_per_kg": `
  with_fields(study, field + fine, field + medium, field + coarse)
}

test "costs add a last column to the ranked list" with scenarios {
  report = """
    % released  5 min  10 min  15 min  30 min  60 min  120 min
    high        41.00   53.00   60.00   72.00   83.00   100.00
    reference   36.00   48.00   55.00   67.00   78.00    87.00
    low         31.00   43.00   50.00   62.00   73.00    85.00
    all fine    82.90   91.33   96.14   98.72  100.00   100.00
    all medium  39.70   57.85   67.05   83.98   92.47    98.47
    all sieved  10.31   19.42   27.50   46.91   72.00    93.27
    all coarse  10.99   20.50   28.70   46.43   67.75    85.96

    Blends in steps of 1%: 176,851
    Within the limits: 598
    Inside every band: 10

    rank  fine  medium  sieved  coarse  5 min  10 min  15 min  30 min  60 min  120 min   gap   cost
    1       39       0       0      61  39.68   48.03   52.86   63.67   76.57    89.01  3.68  43.64
    2       38       0       0      62  38.96   47.30   52.21   63.18   76.30    88.91  3.82  42.84
    3       37       0       0      63  38.23   46.57   51.56   62.69   76.04    88.80  4.31  42.04
    """

  sieved = `"name": "sieved", "diameters_um": [60, 75, 90], "mass_percent": [25, 50, 25]`
  study = with_max_settings(with_costs(example, "92.5", "41.25", "12.4"), 2)
    .replace(`"name": "coarse"`, sieved + `, "cost_per_kg": 27}, {"name": "coarse"`)
  with_tool(() => {
    expect run_command("sweep - --top 3{each("", " --plain")}", input: study)
      == CommandResult { stdout: "{report}\n" }
  })
}

test "they add one to --csv, and change nothing else" with scenarios {
  command = "sweep - --step 5 --csv{each("", " --plain")}"
  with_tool(() => {
    rows =
      run_command(command, input: with_costs(example, "1292.5", "41.25", "0.01")).stdout.lines()
    expect rows[0].ends_with(",gap,cost")
    expect rows.has("30,15,55,37.34,47.24,53.05,65.10,77.97,89.76,2.76,393.94")
    expect rows.map(row => "{row.cut_last(',').0}\n").join("")
      == run_command(command, input: example).stdout
  })
}

const tradeoff_report: Str = embed "../test/tradeoff.out"

test "--tradeoff shows what paying more buys, and ignores --top" with scenarios {
  study = with_costs(example, `92.5, "max_share": 32`, `30.25, "min_share": 15`, "12.4")
  with_tool(() => {
    expect run_command(
      "sweep - --step 2 --tradeoff --top {each(0, 1)}{each("", " --plain")}",
      input: study,
    ) == CommandResult { stdout: tradeoff_report }
  })
}

test "with --csv it prints just those blends, where costs and gaps may tie" with scenarios {
  rows = """
    fine,medium,coarse,2 min,5 min,10 min,15 min,30 min,60 min,gap,cost
    0,70,30,54.59,77.30,90.88,95.94,99.54,100.00,4.41,20.00
    10,60,30,57.48,78.29,91.03,95.97,99.53,100.00,4.00,24.01
    20,40,40,56.08,75.32,88.80,94.81,99.38,100.00,4.00,28.01
    30,30,40,59.01,76.32,88.96,94.83,99.38,100.00,4.00,32.02
    """

  study = with_costs(leveled, "60.05", "20", "20")
  with_tool(() => {
    expect run_command("sweep - --step 10 --tradeoff --csv{each("", " --plain")}", input: study)
      == CommandResult { stdout: "{rows}\n" }
  })
}

test "--tradeoff prints what any sweep does if no allowed blend passes" with scenarios {
  priced = with_costs(example, "3", "2", "1")
  study = each(with_max_settings(priced, 1), priced.replace(`"name"`, `"max_share": 33, "name"`))
  command = "sweep - --step 5{each("", " --csv")}{each("", " --plain")}"
  with_tool(() => {
    outcome = run_command("{command} --tradeoff", input: study)
    expect outcome.exit_code == 1 and outcome == run_command(command, input: study)
  })
}

test "--tradeoff is refused without costs" with scenarios {
  with_tool(() => {
    expect run_command("sweep study.json --tradeoff{each("", " --csv")}")
      == refusal("--tradeoff needs a cost_per_kg for every setting")
  })
}

test "costs on only some settings are refused" with scenarios {
  study = with_fields(example, `"cost_per_kg": 92.5`, `"cost_per_kg": 30.25`, "")
  with_tool(() => {
    expect run_command(each("sweep -", "sweep - --csv", "curve - 30 30 40"), input: study)
      == refusal("invalid study: needs a cost_per_kg for every setting, or for none")
  })
}

const plant: Str = embed "../examples/plant.json"

// Each sampling is a minute, and then its low, reference and high.
fn with_timetable(study: Str, samplings: [(Int, Int, Int, Int)]) -> Text {
  items = samplings.map(((minute, low, reference, high)) => {
    "\{\"minute\": {minute}, \"low\": {low}, \"reference\": {reference}, \"high\": {high}}"
  })

  study.cut_text(`"timetable"`).0 + "\"timetable\": [{items.join(", ")}]}"
}

test "curve --f2 gives f2 right after the verdict, even if the blend fails" with scenarios {
  report = """
    minute  solid  dissolved  withdrawn  released    low    high    band
    5       49.73      50.27       0.00     50.27  31.00   41.00   above
    10      40.21      59.23       0.56     59.79  43.00   53.00   above
    15      35.85      62.93       1.22     64.15  50.00   60.00   above
    30      26.54      71.54       1.92     73.46  62.00   72.00   above
    60      17.44      79.85       2.71     82.56  73.00   83.00  inside
    120      8.34      88.06       3.60     91.66  85.00  100.00  inside

    The blend fails.
    Similarity (f2): 51.6
    Cost per kg: 54.24
    The blend is outside the limits.
    """

  with_tool(() => {
    expect run_command("curve - 50 10 0 40 --f2", input: plant)
      == CommandResult { exit_code: 1, stdout: "{report}\n" }
  })
}

test "three times are enough for f2, and all count if no reference reaches 85" with scenarios {
  report = """
    minute  solid  dissolved  withdrawn  released    low   high    band
    5       67.02      32.98       0.00     32.98  31.00  41.00  inside
    15      49.31      50.33       0.37     50.69  50.00  60.00  inside
    60      22.34      76.73       0.93     77.66  73.00  83.00  inside

    The blend passes.
    Similarity (f2): 74.7
    """

  study = with_timetable(example, [(5, 31, 36, 41), (15, 50, 55, 60), (60, 73, 78, 83)])
  with_tool(() => {
    expect run_command(each("curve - 20 25 55 --f2", "curve --f2 - 20 25 55"), input: study)
      == CommandResult { stdout: "{report}\n" }
  })
}

test "an f2 below zero is printed as 0.0, and the blend still passes" with scenarios {
  report = """
    minute  solid  dissolved  withdrawn  released   low    high    band
    5        0.00     100.00       0.00    100.00  0.00  100.00  inside
    10       0.00      98.89       1.11    100.00  0.00  100.00  inside
    15       0.00      97.79       2.21    100.00  0.00  100.00  inside

    The blend passes.
    Similarity (f2): 0.0
    """

  start = `{"dose_mg": 200, "solubility_mg_per_ml": 100, "vessel_ml": 900, "sample_ml": 10, `
    + `"settings": [{"name": "micronized", "diameters_um": [2], "mass_percent": [100]}], `
  study = with_timetable(start, [(5, 0, 0, 100), (10, 0, 0, 100), (15, 0, 0, 100)])
  with_tool(() => {
    expect run_command("curve - 100 --f2", input: study) == CommandResult { stdout: "{report}\n" }
  })
}

test "an f2 just under 50 is rounded like any other" with scenarios {
  with_tool(() => {
    expect run_command("curve study.json 10 19 71 --f2").stdout.ends_with("(f2): 50.0\n")
  })
}

// Only two of its times count for f2.
fn quick_study() -> Text {
  with_timetable(example, [(5, 70, 78, 86), (10, 80, 88, 96), (15, 85, 94, 100), (30, 85, 98, 100)])
}

test "--f2 is refused if fewer than three times count" with scenarios {
  study = each(quick_study(), with_timetable(example, [(5, 31, 36, 41), (15, 50, 55, 60)]))
  command = each("curve - 90 10 0", "sweep - --step 10", "sweep - --csv", "sweep - --tradeoff")
  with_tool(() => {
    expect run_command("{command} --f2", input: study)
      == refusal("--f2 needs three sampling times up to the first reference of 85 or more")
  })
}

test "such a study is swept as usual without --f2" with scenarios {
  report = """
    % released  5 min  10 min  15 min  30 min
    high        86.00   96.00  100.00  100.00
    reference   78.00   88.00   94.00   98.00
    low         70.00   80.00   85.00   85.00
    all fine    82.90   91.33   96.14   98.72
    all medium  39.70   57.85   67.05   83.98
    all coarse  10.99   20.50   28.70   46.43

    Blends in steps of 10%: 66
    Inside every band: 5

    rank  fine  medium  coarse  5 min  10 min  15 min  30 min   gap
    1       90      10       0  78.26   87.63   92.52   96.58  1.48
    2      100       0       0  82.90   91.33   96.14   98.72  4.90
    """

  with_tool(() => {
    expect run_command("sweep - --step 10 --top 2", input: quick_study())
      == CommandResult { stdout: "{report}\n" }
  })
}

test "--f2 adds a column to the ranked list, between gap and cost" with scenarios {
  set_time_limit(120s)

  report = """
    % released  5 min  10 min  15 min  30 min  60 min  120 min
    high        41.00   53.00   60.00   72.00   83.00   100.00
    reference   36.00   48.00   54.00   67.00   78.00    87.00
    low         31.00   43.00   50.00   62.00   73.00    85.00
    all fine    82.90   91.33   96.14   98.72  100.00   100.00
    all medium  39.70   57.85   67.05   83.98   92.47    98.47
    all sieved  10.31   19.42   27.50   46.91   72.00    93.27
    all coarse  10.99   20.50   28.70   46.43   67.75    85.96

    Blends in steps of 1%: 176,851
    Within the limits: 10,962
    Inside every band: 826

    rank  fine  medium  sieved  coarse  5 min  10 min  15 min  30 min  60 min  120 min   gap    f2   cost
    1       29      15       0      56  36.63   46.52   52.41   64.61   77.70    89.64  2.64  85.0  38.31
    2       28      16       0      56  36.19   46.19   52.18   64.51   77.69    89.65  2.65  84.1  37.68
    3       27      17       0      56  35.75   45.86   51.94   64.41   77.67    89.65  2.65  83.0  37.06
    """

  study = plant.replace(`"reference": 55`, `"reference": 54`)
  with_tool(() => {
    expect run_command("sweep - --top 3 --f2", input: study)
      == CommandResult { stdout: "{report}\n" }
  })
}

test "it adds one to --csv, where no time counts after a reference of 85" with scenarios {
  rows = """
    fine,medium,coarse,5 min,10 min,15 min,30 min,60 min,120 min,gap,f2
    40,60,0,56.15,70.50,76.84,88.57,94.69,98.98,4.31,70.4
    50,50,0,60.43,73.77,79.64,89.89,95.38,99.12,4.89,78.1
    60,30,10,62.35,73.80,78.77,87.23,92.59,97.03,6.41,82.8
    60,40,0,64.78,77.11,82.61,91.33,96.14,99.28,6.33,67.6
    70,10,20,64.38,73.92,77.96,84.53,89.82,95.08,9.18,77.2
    """

  study = with_timetable(example, [
    (5, 56, 60, 66),
    (10, 69, 74, 79),
    (15, 76, 81, 86),
    (30, 80, 85, 92),
    (60, 85, 99, 100),
    (120, 85, 100, 100),
  ])
  with_tool(() => {
    expect run_command("sweep - --step 10 --csv --f2{each("", " --plain")}", input: study)
      == CommandResult { stdout: "{rows}\n" }
  })
}

test "it adds one to --tradeoff" with scenarios {
  report = """
    % released  5 min  10 min  15 min  30 min  60 min  120 min
    high        41.00   53.00   60.00   72.00   83.00   100.00
    reference   36.00   47.90   55.00   67.00   78.00    87.00
    low         31.00   43.00   50.00   62.00   73.00    85.00
    all fine    82.90   91.33   96.14   98.72  100.00   100.00
    all medium  39.70   57.85   67.05   83.98   92.47    98.47
    all sieved  10.31   19.42   27.50   46.91   72.00    93.27
    all coarse  10.99   20.50   28.70   46.43   67.75    85.96

    Blends in steps of 10%: 286
    Within the limits: 122
    Inside every band: 8

    rank  fine  medium  sieved  coarse  5 min  10 min  15 min  30 min  60 min  120 min   gap    f2   cost
    1       10      50       0      40  32.92   46.36   54.32   68.92   81.51    91.73  4.73  75.6  29.34
    2       20      30       0      50  34.38   45.82   52.68   66.04   79.10    90.41  3.41  81.8  33.78
    3       30      20       0      50  38.73   49.14   55.03   67.08   79.28    90.36  3.36  83.3  40.00
    """

  study = plant.replace(`"reference": 48`, `"reference": 47.9`)
  with_tool(() => {
    expect run_command("sweep - --step 10 --tradeoff{each("", " --plain")} --f2", input: study)
      == CommandResult { stdout: "{report}\n" }
  })
}

// Returns the cells of each line of a report or a CSV.
fn cells_of(output: Str) -> List<List<Text>> {
  output
    .replace(" min", "min")
    .replace(",", " ")
    .lines()
    .map(line => line.words().map(word => "{word}"))
}

test "--f2 changes nothing else, even where it would order the blends another way" with scenarios {
  options = "{each("", " --csv")}{each("", " --tradeoff")}{each("", " --plain")}"
  study = with_costs(example, "92.5", "30.25", "12.4")
  with_tool(() => {
    usual = run_command("sweep - --step 5{options}", input: study)
    outcome = run_command("sweep - --step 5{options} --f2", input: study)
    var lines = cells_of(outcome.stdout)
    heading = lines.find_where(cells => cells.has("f2")) else panic("it has the column")
    for edit cells in lines[heading..] { _ = cells.remove(cells.size - 2) }
    expect outcome.exit_code == usual.exit_code and lines == cells_of(usual.stdout)
  })
}

test "a setting that's named f2 is refused only where f2 is a column" with scenarios {
  name = each("f2", " F2 ")
  study = with_costs(example, "3", "2", "1").replace("medium", name)
  command = "sweep - --step 5{each("", " --csv", " --tradeoff", " --plain")}"
  with_tool(() => {
    expect run_command("{command} --f2", input: study)
      == refusal("with --f2, the setting \"{name}\" would repeat another column's heading")
    expect run_command(command, input: study).exit_code == 0
    expect run_command("curve - 25 30 45 --f2", input: study).stdout.contains("Similarity (f2): ")
  })
}

test "a bad study or blend is refused" with scenarios {
  with_tool(() => {
    expect run_command("curve x 100") == refusal(`"x": no such file or folder`)
    expect run_command("curve - 100", input: example.replace("200", "-2"))
      == refusal(`invalid study: "dose_mg": must be from 1e-9 to 1e9`)
    expect run_command("curve study.json 50 50")
      == refusal("give one share for each milling setting")
    expect run_command("curve study.json 33 33 33") == refusal("the shares must total 100")
    expect run_command("curve study.json 33.5 33.5 33").exit_code == 2
    expect run_command("curve study.json -10 10 100").exit_code == 2
    expect run_command("--help").stdout.contains("usage")
  })
}

test "a reader that goes away ends the tool with 141" with scenarios {
  with_tool(() => {
    process = start_command("curve study.json 25 30 45")
    process.close_output()
    expect process.wait_for_exit(1m) == 141
  })
}
