// Settings' names, which head columns.
import server/scenarios { CommandResult, run_command }
import ../main { refusal, with_tool }
import ./inputs { example, leveled, with_costs, with_names, with_timetable }

test "a setting's name can't break the CSV or run as a formula" with scenarios {
  with_tool(() => {
    outcome = run_command("sweep - --step 100 --csv", input: example.replace("fine", "=a,b"))
    expect outcome.stdout.starts_with(`"'=a,b",`)
  })
}

test "the CSV keeps the ' on a mesh size" with scenarios {
  rows = """
    "'-200 mesh","'+100 mesh","coarse","5 min","10 min","15 min","30 min","60 min","120 min","gap"
    20,40,40,37.15,49.58,56.57,69.98,81.72,91.71,4.71
    40,0,60,40.41,48.76,53.52,64.17,76.84,89.12,4.41
    """

  study = example.replace("fine", "-200 mesh").replace("medium", "+100 mesh")
  with_tool(() => {
    expect run_command("sweep - --step 20 --csv", input: study)
      == CommandResult { stdout: "{rows}\n" }
  })
}

test "a name that matches another heading is refused, and given as written" with scenarios {
  (study, name) = each(
    (with_names(leveled, "20 min", "5 min", "coarse"), "5 min"),
    (with_names(leveled, "fine", " Gap ", "coarse"), " Gap "),
    (with_names(leveled, "fine", "medium", "FINE "), "FINE "),
    (with_names(leveled, "RANK", "gap", "2 min"), "RANK"),
    (with_names(leveled, `1\" µ`, `1\" µ`, "coarse"), `1" µ`),
  )

  command = each("sweep -", "sweep - --step 25 --csv", "sweep - --plain", "curve - 30 30 40")
  with_tool(() => {
    expect run_command(command, input: study)
      == refusal("invalid study: the setting \"{name}\" would repeat another column's heading")
  })
}

test "a name may be a time at which there's no sample" with scenarios {
  rows = """
    20 min,milled 5 min,coarse,2 min,5 min,10 min,15 min,30 min,60 min,gap
    0,75,25,56.73,79.28,92.07,96.53,99.61,100.00,4.00
    25,25,50,53.23,71.85,86.51,93.66,99.24,100.00,5.77
    25,50,25,64.01,81.79,92.48,96.60,99.61,100.00,5.79
    50,0,50,60.62,74.35,86.88,93.70,99.23,100.00,4.00
    """

  study = with_names(leveled, "20 min", "milled 5 min", "coarse")
  with_tool(() => {
    expect run_command("sweep - --step 25 --csv{each("", " --plain")}", input: study)
      == CommandResult { stdout: "{rows}\n" }
  })
}

test "a setting that's named f2 is refused only where f2 is a column" with scenarios {
  name = each("f2", " F2 ")
  study = with_costs(example, "3", "2", "1").replace("medium", name)
  command = "sweep - --step 5{each("", " --csv", " --tradeoff", " --plain")}"
  with_tool(() => {
    expect run_command("{command} --f2", input: study)
      == refusal("with --f2, the setting \"{name}\" would repeat another column's heading")
    expect run_command(command, input: study).exit_code == 0
    expect run_command("curve - 25 30 45 --f2", input: study).stdout.contains("Similarity (f2): ")
  })
}

test "the ranked list shows a name as it's written, with no ' before it" with scenarios {
  report = """
    % released     5 min  15 min  60 min
    high           41.00   60.00   83.00
    reference      36.00   55.00   78.00
    low            31.00   50.00   73.00
    all -200 mesh  82.90   96.10  100.00
    all 45 µm      39.70   67.00   92.30
    all =c         10.99   28.69   67.63

    Blends in steps of 5%: 231
    Inside every band: 26

    rank  -200 mesh  45 µm  =c  5 min  15 min  60 min   gap
    1            25     25  50  36.54   53.81   79.01  1.19
    2            30     15  55  37.34   53.02   77.80  1.98
    3            20     35  45  35.77   54.60   80.22  2.22
    4            25     30  45  37.93   55.76   80.32  2.32
    5            20     30  50  34.38   52.65   78.92  2.35
    6            15     40  45  33.64   53.46   80.13  2.36
    7            30     20  50  38.73   55.00   79.10  2.73
    8            35      5  60  38.17   52.25   76.60  2.75
    9            25     20  55  35.15   51.84   77.73  3.16
    10           10     50  40  32.92   54.28   81.33  3.33
    11           15     45  40  35.03   55.39   81.44  3.44
    """

  named = with_names(example, "-200 mesh", "45 µm", "=c")
  study = with_timetable(named, [(5, 31, 36, 41), (15, 50, 55, 60), (60, 73, 78, 83)])
  with_tool(() => {
    expect run_command("sweep - --step 5 --top 11", input: study)
      == CommandResult { stdout: "{report}\n" }
  })
}

test "--f2 refuses a setting that's named f2 even if no blend would be listed" with scenarios {
  with_tool(() => {
    expect run_command("sweep - --step 100 --csv --f2", input: example.replace("medium", "F2"))
      == refusal(`with --f2, the setting "F2" would repeat another column's heading`)
  })
}

test "curve --f2 gives the f2 of a study that has a setting of that name" with scenarios {
  report = """
    minute  solid  dissolved  withdrawn  released    low    high    band
    5       67.02      32.98       0.00     32.98  31.00   41.00  inside
    10      56.07      43.57       0.37     43.93  43.00   53.00  inside
    15      49.28      49.87       0.85     50.72  50.00   60.00  inside
    30      35.90      62.70       1.40     64.10  62.00   72.00  inside
    60      22.17      75.73       2.10     77.83  73.00   83.00  inside
    120     10.19      86.86       2.94     89.81  85.00  100.00  inside

    The blend passes.
    Similarity (f2): 73.9
    """

  with_tool(() => {
    expect run_command("curve - 20 25 55 --f2", input: example.replace("medium", "F2"))
      == CommandResult { stdout: "{report}\n" }
  })
}
