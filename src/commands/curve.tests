// The curve of one blend.
import server/scenarios { CommandResult, run_command }
import ../main { with_tool }
import ./inputs { curve_report, example, with_fields, with_max_settings, with_timetable }

test "curve shows a blend's ledger and verdict" with scenarios {
  with_tool(() => {
    expect run_command("curve study.json 25 30 45") == CommandResult { stdout: curve_report }
    expect run_command("curve - 25 30 45", input: example) == CommandResult { stdout: curve_report }

    too_fine = run_command("curve study.json 100 0 0")
    expect too_fine.exit_code == 1
    expect too_fine.stdout.count("above") == 5
    expect too_fine.stdout.ends_with("inside\n\nThe blend fails.\n")
    expect run_command("curve study.json 0 0 100").stdout.count("below") == 5
  })
}

test "curve says if a blend is outside the limits, and keeps its verdict" with scenarios {
  outside = "The blend is outside the limits.\n"
  with_tool(() => {
    for (study, note) in [
      (with_max_settings(example, 2), outside),
      (with_max_settings(example, 3), ""),
      (with_fields(example, `"min_share": 26`, "", ""), outside),
      (with_fields(example, `"min_share": 25`, "", `"max_share": 45`), ""),
      (with_fields(example, "", "", `"max_share": 44`), outside),
    ] {
      expect run_command("curve - 25 30 45", input: study)
        == CommandResult { stdout: "{curve_report}{note}" }
    }

    failed = run_command("curve - 100 0 0", input: with_fields(example, `"max_share": 0`, "", ""))
    expect failed.exit_code == 1 and failed.stdout.ends_with("The blend fails.\n{outside}")
  })
}

test "curve gives a blend's cost" with scenarios {
  report = """
    minute  solid  dissolved  withdrawn  released    low    high    band
    5       61.89      38.11       0.00     38.11  31.00   41.00  inside
    10      52.50      47.07       0.42     47.50  43.00   53.00  inside
    15      47.02      52.03       0.95     52.98  50.00   60.00  inside
    30      35.37      63.10       1.52     64.63  62.00   72.00  inside
    60      22.49      75.28       2.23     77.51  73.00   83.00  inside
    120     10.50      86.44       3.06     89.50  85.00  100.00  inside

    The blend passes.
    Cost per kg: 1106.39
    The blend is outside the limits.
    """

  study = with_fields(
    example,
    `"cost_per_kg": 1292.5, "max_share": 32`,
    `"cost_per_kg": 1030.25, "min_share": 15`,
    `"cost_per_kg": 1012`,
  )
  with_tool(() => {
    expect run_command("curve - 33 10 57", input: study) == CommandResult { stdout: "{report}\n" }
  })
}

test "curve follows every optional field of a study" with scenarios {
  report = """
    minute  solid  dissolved  withdrawn  released    low    high    band
    5       49.23      50.77       0.00     50.77  40.00   60.00  inside
    15      41.26      55.92       2.82     58.74  50.00   70.00  inside
    60      37.92      55.97       6.11     62.08  55.00   70.00  inside
    240     37.89      52.50       9.61     62.11  80.00  100.00   below

    The blend fails.
    """

  fields = `"sample_ml": 50, "replace_samples": false, "density_g_per_ml": 1.5, `
    + `"diffusion_cm2_per_s": 8e-06, "max_layer_um": 20`
  overdosed = example.replace(`"dose_mg": 200`, `"dose_mg": 500`).replace(`"sample_ml": 10`, fields)
  study = with_timetable(overdosed, [
    (5, 40, 50, 60),
    (15, 50, 60, 70),
    (60, 55, 62, 70),
    (240, 80, 90, 100),
  ])
  with_tool(() => {
    expect run_command("curve - 50 30 20", input: study)
      == CommandResult { exit_code: 1, stdout: "{report}\n" }
  })
}
