// Sweeps with costs, and --tradeoff.
import server/scenarios { CommandResult, run_command }
import ../main { refusal, with_tool }
import ./inputs { example, leveled, with_costs, with_fields, with_max_settings, with_sieved_before }

const tradeoff_report: Str = embed "../../test/expected/tradeoff_within_limits.txt"

test "costs add a last column to the ranked list" with scenarios {
  report = """
    % released  5 min  10 min  15 min  30 min  60 min  120 min
    high        41.00   53.00   60.00   72.00   83.00   100.00
    reference   36.00   48.00   55.00   67.00   78.00    87.00
    low         31.00   43.00   50.00   62.00   73.00    85.00
    all fine    82.90   91.33   96.14   98.72  100.00   100.00
    all medium  39.70   57.85   67.05   83.98   92.47    98.47
    all sieved  10.31   19.42   27.50   46.91   72.00    93.27
    all coarse  10.99   20.50   28.70   46.43   67.75    85.96

    Blends in steps of 1%: 176,851
    Within the limits: 598
    Inside every band: 10

    rank  fine  medium  sieved  coarse  5 min  10 min  15 min  30 min  60 min  120 min   gap   cost
    1       39       0       0      61  39.68   48.03   52.86   63.67   76.57    89.01  3.68  43.64
    2       38       0       0      62  38.96   47.30   52.21   63.18   76.30    88.91  3.82  42.84
    3       37       0       0      63  38.23   46.57   51.56   62.69   76.04    88.80  4.31  42.04
    """

  priced = with_sieved_before(with_costs(example, "92.5", "41.25", "12.4"), "coarse")
    .replace(`"sieved"`, `"sieved", "cost_per_kg": 27`)
  study = with_max_settings(priced, 2)
  with_tool(() => {
    expect run_command("sweep - --top 3{each("", " --plain")}", input: study)
      == CommandResult { stdout: "{report}\n" }
  })
}

test "costs add a last column to --csv, and change nothing else" with scenarios {
  command = "sweep - --step 5 --csv{each("", " --plain")}"
  with_tool(() => {
    rows =
      run_command(command, input: with_costs(example, "1292.5", "41.25", "0.01")).stdout.lines()
    expect rows[0].ends_with(",gap,cost")
    expect rows.has("30,15,55,37.34,47.24,53.05,65.10,77.97,89.76,2.76,393.94")
    expect rows.map(row => "{row.cut_last(',').0}\n").join("")
      == run_command(command, input: example).stdout
  })
}

test "--tradeoff shows what paying more buys, and ignores --top" with scenarios {
  study = with_costs(example, `92.5, "max_share": 32`, `30.25, "min_share": 15`, "12.4")
  with_tool(() => {
    expect run_command(
      "sweep - --step 2 --tradeoff --top {each(0, 1)}{each("", " --plain")}",
      input: study,
    ) == CommandResult { stdout: tradeoff_report }
  })
}

test "--tradeoff --csv prints just the unbeaten blends, where costs and gaps may tie"
    with scenarios {
  rows = """
    fine,medium,coarse,2 min,5 min,10 min,15 min,30 min,60 min,gap,cost
    0,70,30,54.59,77.30,90.88,95.94,99.54,100.00,4.41,20.00
    10,60,30,57.48,78.29,91.03,95.97,99.53,100.00,4.00,24.01
    20,40,40,56.08,75.32,88.80,94.81,99.38,100.00,4.00,28.01
    30,30,40,59.01,76.32,88.96,94.83,99.38,100.00,4.00,32.02
    """

  study = with_costs(leveled, "60.05", "20", "20")
  with_tool(() => {
    expect run_command("sweep - --step 10 --tradeoff --csv{each("", " --plain")}", input: study)
      == CommandResult { stdout: "{rows}\n" }
  })
}

test "--tradeoff prints what any sweep does if no allowed blend passes" with scenarios {
  priced = with_costs(example, "3", "2", "1")
  study = each(with_max_settings(priced, 1), priced.replace(`"name"`, `"max_share": 33, "name"`))
  command = "sweep - --step 5{each("", " --csv")}{each("", " --plain")}"
  with_tool(() => {
    outcome = run_command("{command} --tradeoff", input: study)
    expect outcome.exit_code == 1 and outcome == run_command(command, input: study)
  })
}

test "--tradeoff is refused without costs" with scenarios {
  with_tool(() => {
    expect run_command("sweep study.json --tradeoff{each("", " --csv")}")
      == refusal("--tradeoff needs a cost_per_kg for every setting")
  })
}

test "costs on only some settings are refused" with scenarios {
  study = with_fields(example, `"cost_per_kg": 92.5`, `"cost_per_kg": 30.25`, "")
  with_tool(() => {
    expect run_command(each("sweep -", "sweep - --csv", "curve - 30 30 40"), input: study)
      == refusal("invalid study: needs a cost_per_kg for every setting, or for none")
  })
}
