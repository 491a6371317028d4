// Sweeps with limits, and sweeps that are too large.
import server/scenarios { CommandResult, run_command }
import ../main { refusal, with_tool }
import ./inputs { example, graded, sweep_report, with_fields, with_max_settings, with_timetable }

const pairs_of_12: Str = embed "../../test/expected/pairs_of_12_settings.txt"
const pairs_of_14: Str = embed "../../test/expected/pairs_of_14_settings_all_counted.txt"
const pairs_of_15: Str = embed "../../test/expected/pairs_of_15_settings_too_many_to_count.txt"
const pairs_of_24: Str = embed "../../test/expected/pairs_of_24_settings_with_f2.txt"
const small_shares: Str = embed "../../test/expected/small_shares_of_34_settings.txt"

const tradeoff_among_pairs: Str =
  embed "../../test/expected/tradeoff_among_pairs_of_15_settings.csv"

test "--csv has just the allowed blends, though the limits aren't on the step" with scenarios {
  rows = """
    cost,medium,coarse,5 min,10 min,15 min,30 min,60 min,120 min,gap
    25,20,55,35.15,45.57,51.87,64.60,77.90,89.78,3.13
    30,10,60,35.95,45.34,51.06,63.16,76.70,89.18,3.94
    30,15,55,37.34,47.24,53.05,65.10,77.97,89.76,2.76
    30,20,50,38.73,49.14,55.03,67.08,79.28,90.36,3.36
    35,10,55,39.55,48.94,54.27,65.62,78.06,89.73,3.55
    35,15,50,40.92,50.85,56.25,67.61,79.38,90.34,4.92
    """

  study = with_fields(
    example,
    `"min_share": 22, "max_share": 35`,
    `"min_share": 10, "max_share": 24`,
    "",
  ).replace("fine", "cost")
  with_tool(() => {
    expect run_command("sweep - --step 5 --csv{each("", " --plain")}", input: study)
      == CommandResult { stdout: "{rows}\n" }
  })
}

test "limits may allow no blend" with scenarios {
  report = """
    % released  5 min  10 min  15 min  30 min  60 min  120 min
    high        41.00   53.00   60.00   72.00   83.00   100.00
    reference   36.00   48.00   55.00   67.00   78.00    87.00
    low         31.00   43.00   50.00   62.00   73.00    85.00
    all fine    82.90   91.33   96.14   98.72  100.00   100.00
    all medium  39.70   57.85   67.05   83.98   92.47    98.47
    all coarse  10.99   20.50   28.70   46.43   67.75    85.96

    Blends in steps of 1%: 5,151
    Within the limits: 0
    Inside every band: 0
    """

  study = with_max_settings(
    with_fields(example, `"max_share": 49`, `"max_share": 0`, `"max_share": 50`),
    5,
  )
  mode = each("", " --plain")
  with_tool(() => {
    expect run_command("sweep -{mode}", input: study)
      == CommandResult { exit_code: 1, stdout: "{report}\n" }
    rows = run_command("sweep - --csv{mode}", input: study)
    expect rows.exit_code == 1 and rows.stdout.lines().size == 1
  })
}

test "a limit that's at its default adds a line to the report, and changes nothing else"
    with scenarios {
  study = each(
    with_max_settings(example, 3),
    with_fields(example, `"min_share": 0`, "", ""),
    with_fields(example, "", "", `"max_share": 100`),
  )

  with_tool(() => {
    expect run_command("sweep - --step 5 --top 5", input: study)
      == CommandResult { stdout: sweep_report.replace("231\n", "231\nWithin the limits: 231\n") }
  })
}

test "a sweep of twelve settings, two at a time, never meets the other blends" with scenarios {
  set_time_limit(120s)

  var settings = List<Text>()
  for i, size in [6, 9, 12, 16, 21, 27, 35, 45, 58, 75, 95, 120] {
    sizes = "\"diameters_um\": [{size}, {2 * size}], \"mass_percent\": [60, 40]"
    settings.push("\{\"name\": \"m{i + 1}\", {sizes}}")
  }

  study = example.cut_text(`"settings"`).0
    + "\"max_settings\": 2, \"settings\": [{settings.join(", ")}], \"timetable\""
    + (example.cut_text(`"timetable"`).1 else panic("it has a timetable"))
  with_tool(() => {
    expect run_command("sweep - --top 2{each("", " --plain")}", input: study)
      == CommandResult { stdout: pairs_of_12 }
  })
}

test "a few allowed blends are swept, whether or not the others can be counted" with scenarios {
  set_time_limit(120s)

  (count, options, report) = each(
    (14, "--top 2", pairs_of_14),
    (15, "--top 3", pairs_of_15),
    (24, "--top 1 --f2", pairs_of_24),
  )

  with_tool(() => {
    expect run_command("sweep - {options}", input: with_max_settings(graded(count, _ => ""), 2))
      == CommandResult { stdout: report }
  })
}

test "--tradeoff --csv sweeps a few allowed blends out of too many to count" with scenarios {
  set_time_limit(120s)

  prices = [140, 118, 99, 83, 70, 59, 50, 42, 35, 30, 25, 21, 18, 15, 12]
  study = graded(15, i => {
    ", \"cost_per_kg\": {prices[i]}, \"min_share\": 20{if i == 1 { `, "max_share": 0` } else { "" }}"
  })

  with_tool(() => {
    expect run_command(
      "sweep - --tradeoff --csv{each("", " --plain")}",
      input: with_max_settings(study, 2),
    ) == CommandResult { stdout: tradeoff_among_pairs }
  })
}

// Half of the dose could be shared among these settings in more than 2^63 ways.
test "a sweep runs if max_share alone leaves a few blends out of too many to count" with scenarios {
  set_time_limit(120s)

  study = with_timetable(graded(34, _ => `, "max_share": 3`), [
    (5, 43, 44, 45),
    (15, 61, 62, 63),
    (30, 72, 73, 74),
    (60, 82, 83, 84),
  ])

  with_tool(() => {
    expect run_command("sweep - --top 0{each("", " --plain")}", input: study)
      == CommandResult { stdout: small_shares }
  })
}

test "limits may allow none of too many blends to count" with scenarios {
  study = with_max_settings(graded(15, _ => `, "max_share": 49`), 2)
  start = pairs_of_15.cut_text("Within").0
  with_tool(() => {
    expect run_command("sweep -", input: study) == CommandResult {
      exit_code: 1,
      stdout: "{start}Within the limits: 0\nInside every band: 0\n",
    }
  })
}

test "a sweep is refused if it has too many blends, or its step doesn't divide 100" with scenarios {
  var more = `"settings": [`
  for i in 0..12 {
    more += `{"diameters_um": [9], "mass_percent": [100], "name": "` + "{i}" + `"},`
  }

  with_tool(() => {
    expect run_command("sweep -", input: example.replace(`"settings": [`, more))
      == refusal("there are too many blends to count, so use a larger --step")
    outcome = run_command("sweep study.json --step {each(0, 3, 200)}")
    expect outcome.exit_code == 2 and outcome.stderr.contains("must divide 100")
  })
}

test "a sweep is refused if its limits still allow too many blends" with scenarios {
  study = with_max_settings(graded(15, _ => `, "cost_per_kg": 1`), 14)
  with_tool(() => {
    expect run_command(
      "sweep -{each("", " --csv", " --tradeoff", " --f2", " --plain")}",
      input: study,
    ) == refusal("there are too many blends to count, so use a larger --step")
  })
}

test "a min_share above a max_share that isn't 0 is refused" with scenarios {
  study = with_fields(example, `"min_share": 2, "max_share": 1`, "", "")
  with_tool(() => {
    expect run_command("sweep -", input: study)
      == refusal(`invalid study: "settings[0]": min_share can't exceed max_share`)
  })
}
