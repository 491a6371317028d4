// The similarity factor, in both commands.
import server/scenarios { CommandResult, run_command }
import ../main { refusal, with_tool }
import ./inputs { example, plant, with_costs, with_timetable }

// Only two of its times count for f2.
fn quick_study() -> Text {
  with_timetable(example, [(5, 70, 78, 86), (10, 80, 88, 96), (15, 85, 94, 100), (30, 85, 98, 100)])
}

// Returns the cells of each line of a report or a CSV.
fn cells_of(output: Str) -> List<List<Text>> {
  output
    .replace(" min", "min")
    .replace(",", " ")
    .lines()
    .map(line => line.words().map(word => "{word}"))
}

test "curve --f2 gives f2 right after the verdict, even if the blend fails" with scenarios {
  report = """
    minute  solid  dissolved  withdrawn  released    low    high    band
    5       49.73      50.27       0.00     50.27  31.00   41.00   above
    10      40.21      59.23       0.56     59.79  43.00   53.00   above
    15      35.85      62.93       1.22     64.15  50.00   60.00   above
    30      26.54      71.54       1.92     73.46  62.00   72.00   above
    60      17.44      79.85       2.71     82.56  73.00   83.00  inside
    120      8.34      88.06       3.60     91.66  85.00  100.00  inside

    The blend fails.
    Similarity (f2): 51.6
    Cost per kg: 54.24
    The blend is outside the limits.
    """

  with_tool(() => {
    expect run_command("curve - 50 10 0 40 --f2", input: plant)
      == CommandResult { exit_code: 1, stdout: "{report}\n" }
  })
}

test "three times are enough for f2, and all count if no reference reaches 85" with scenarios {
  report = """
    minute  solid  dissolved  withdrawn  released    low   high    band
    5       67.02      32.98       0.00     32.98  31.00  41.00  inside
    15      49.31      50.33       0.37     50.69  50.00  60.00  inside
    60      22.34      76.73       0.93     77.66  73.00  83.00  inside

    The blend passes.
    Similarity (f2): 74.7
    """

  study = with_timetable(example, [(5, 31, 36, 41), (15, 50, 55, 60), (60, 73, 78, 83)])
  with_tool(() => {
    expect run_command(each("curve - 20 25 55 --f2", "curve --f2 - 20 25 55"), input: study)
      == CommandResult { stdout: "{report}\n" }
  })
}

test "an f2 below zero is printed as 0.0, and the blend still passes" with scenarios {
  report = """
    minute  solid  dissolved  withdrawn  released   low    high    band
    5        0.00     100.00       0.00    100.00  0.00  100.00  inside
    10       0.00      98.89       1.11    100.00  0.00  100.00  inside
    15       0.00      97.79       2.21    100.00  0.00  100.00  inside

    The blend passes.
    Similarity (f2): 0.0
    """

  start = `{"dose_mg": 200, "solubility_mg_per_ml": 100, "vessel_ml": 900, "sample_ml": 10, `
    + `"settings": [{"name": "micronized", "diameters_um": [2], "mass_percent": [100]}], `
  study = with_timetable(start, [(5, 0, 0, 100), (10, 0, 0, 100), (15, 0, 0, 100)])
  with_tool(() => {
    expect run_command("curve - 100 --f2", input: study) == CommandResult { stdout: "{report}\n" }
  })
}

test "an f2 just under 50 is rounded like any other" with scenarios {
  with_tool(() => {
    expect run_command("curve study.json 10 19 71 --f2").stdout.ends_with("(f2): 50.0\n")
  })
}

test "--f2 is refused if fewer than three times count" with scenarios {
  study = each(quick_study(), with_timetable(example, [(5, 31, 36, 41), (15, 50, 55, 60)]))
  command = each("curve - 90 10 0", "sweep - --step 10", "sweep - --csv", "sweep - --tradeoff")
  with_tool(() => {
    expect run_command("{command} --f2", input: study)
      == refusal("--f2 needs three sampling times up to the first reference of 85 or more")
  })
}

test "a study that has no f2 is swept as usual without --f2" with scenarios {
  report = """
    % released  5 min  10 min  15 min  30 min
    high        86.00   96.00  100.00  100.00
    reference   78.00   88.00   94.00   98.00
    low         70.00   80.00   85.00   85.00
    all fine    82.90   91.33   96.14   98.72
    all medium  39.70   57.85   67.05   83.98
    all coarse  10.99   20.50   28.70   46.43

    Blends in steps of 10%: 66
    Inside every band: 5

    rank  fine  medium  coarse  5 min  10 min  15 min  30 min   gap
    1       90      10       0  78.26   87.63   92.52   96.58  1.48
    2      100       0       0  82.90   91.33   96.14   98.72  4.90
    """

  with_tool(() => {
    expect run_command("sweep - --step 10 --top 2", input: quick_study())
      == CommandResult { stdout: "{report}\n" }
  })
}

test "--f2 adds a column to the ranked list, between gap and cost" with scenarios {
  set_time_limit(120s)

  report = """
    % released  5 min  10 min  15 min  30 min  60 min  120 min
    high        41.00   53.00   60.00   72.00   83.00   100.00
    reference   36.00   48.00   54.00   67.00   78.00    87.00
    low         31.00   43.00   50.00   62.00   73.00    85.00
    all fine    82.90   91.33   96.14   98.72  100.00   100.00
    all medium  39.70   57.85   67.05   83.98   92.47    98.47
    all sieved  10.31   19.42   27.50   46.91   72.00    93.27
    all coarse  10.99   20.50   28.70   46.43   67.75    85.96

    Blends in steps of 1%: 176,851
    Within the limits: 10,962
    Inside every band: 826

    rank  fine  medium  sieved  coarse  5 min  10 min  15 min  30 min  60 min  120 min   gap    f2   cost
    1       29      15       0      56  36.63   46.52   52.41   64.61   77.70    89.64  2.64  85.0  38.31
    2       28      16       0      56  36.19   46.19   52.18   64.51   77.69    89.65  2.65  84.1  37.68
    3       27      17       0      56  35.75   45.86   51.94   64.41   77.67    89.65  2.65  83.0  37.06
    """

  study = plant.replace(`"reference": 55`, `"reference": 54`)
  with_tool(() => {
    expect run_command("sweep - --top 3 --f2", input: study)
      == CommandResult { stdout: "{report}\n" }
  })
}

test "--f2 adds a column to --csv, where no time counts after a reference of 85" with scenarios {
  rows = """
    fine,medium,coarse,5 min,10 min,15 min,30 min,60 min,120 min,gap,f2
    40,60,0,56.15,70.50,76.84,88.57,94.69,98.98,4.31,70.4
    50,50,0,60.43,73.77,79.64,89.89,95.38,99.12,4.89,78.1
    60,30,10,62.35,73.80,78.77,87.23,92.59,97.03,6.41,82.8
    60,40,0,64.78,77.11,82.61,91.33,96.14,99.28,6.33,67.6
    70,10,20,64.38,73.92,77.96,84.53,89.82,95.08,9.18,77.2
    """

  study = with_timetable(example, [
    (5, 56, 60, 66),
    (10, 69, 74, 79),
    (15, 76, 81, 86),
    (30, 80, 85, 92),
    (60, 85, 99, 100),
    (120, 85, 100, 100),
  ])
  with_tool(() => {
    expect run_command("sweep - --step 10 --csv --f2{each("", " --plain")}", input: study)
      == CommandResult { stdout: "{rows}\n" }
  })
}

test "--f2 adds a column to --tradeoff" with scenarios {
  report = """
    % released  5 min  10 min  15 min  30 min  60 min  120 min
    high        41.00   53.00   60.00   72.00   83.00   100.00
    reference   36.00   47.90   55.00   67.00   78.00    87.00
    low         31.00   43.00   50.00   62.00   73.00    85.00
    all fine    82.90   91.33   96.14   98.72  100.00   100.00
    all medium  39.70   57.85   67.05   83.98   92.47    98.47
    all sieved  10.31   19.42   27.50   46.91   72.00    93.27
    all coarse  10.99   20.50   28.70   46.43   67.75    85.96

    Blends in steps of 10%: 286
    Within the limits: 122
    Inside every band: 8

    rank  fine  medium  sieved  coarse  5 min  10 min  15 min  30 min  60 min  120 min   gap    f2   cost
    1       10      50       0      40  32.92   46.36   54.32   68.92   81.51    91.73  4.73  75.6  29.34
    2       20      30       0      50  34.38   45.82   52.68   66.04   79.10    90.41  3.41  81.8  33.78
    3       30      20       0      50  38.73   49.14   55.03   67.08   79.28    90.36  3.36  83.3  40.00
    """

  study = plant.replace(`"reference": 48`, `"reference": 47.9`)
  with_tool(() => {
    expect run_command("sweep - --step 10 --tradeoff{each("", " --plain")} --f2", input: study)
      == CommandResult { stdout: "{report}\n" }
  })
}

test "--f2 changes nothing else, even where it would order the blends another way" with scenarios {
  options = "{each("", " --csv")}{each("", " --tradeoff")}{each("", " --plain")}"
  study = with_costs(example, "92.5", "30.25", "12.4")
  with_tool(() => {
    usual = run_command("sweep - --step 5{options}", input: study)
    outcome = run_command("sweep - --step 5{options} --f2", input: study)
    var lines = cells_of(outcome.stdout)
    heading = lines.find_where(cells => cells.has("f2")) else panic("it has the column")
    for edit cells in lines[heading..] { _ = cells.remove(cells.size - 2) }
    expect outcome.exit_code == usual.exit_code and lines == cells_of(usual.stdout)
  })
}
