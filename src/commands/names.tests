// Settings' names, which head columns.
import server/scenarios { CommandResult, run_command }
import ../main { refusal, with_tool }
import ./inputs { example, leveled, with_costs }

fn leveled_with_names(fine: Str, medium: Str, coarse: Str) -> Text {
  leveled.replace("fine", fine).replace("medium", medium).replace("coarse", coarse)
}

test "a setting's name can't break the CSV or run as a formula" with scenarios {
  with_tool(() => {
    outcome = run_command("sweep - --step 100 --csv", input: example.replace("fine", "=a,b"))
    expect outcome.stdout.starts_with(`"'=a,b",`)
  })
}

test "the CSV keeps the ' on a mesh size" with scenarios {
  rows = """
    "'-200 mesh","'+100 mesh","coarse","5 min","10 min","15 min","30 min","60 min","120 min","gap"
    20,40,40,37.15,49.58,56.57,69.98,81.72,91.71,4.71
    40,0,60,40.41,48.76,53.52,64.17,76.84,89.12,4.41
    """

  study = example.replace("fine", "-200 mesh").replace("medium", "+100 mesh")
  with_tool(() => {
    expect run_command("sweep - --step 20 --csv", input: study)
      == CommandResult { stdout: "{rows}\n" }
  })
}

test "a name that matches another heading is refused, and given as written" with scenarios {
  (study, name) = each(
    (leveled_with_names("20 min", "5 min", "coarse"), "5 min"),
    (leveled_with_names("fine", " Gap ", "coarse"), " Gap "),
    (leveled_with_names("fine", "medium", "FINE "), "FINE "),
    (leveled_with_names("RANK", "gap", "2 min"), "RANK"),
    (leveled_with_names(`1\" µ`, `1\" µ`, "coarse"), `1" µ`),
  )

  command = each("sweep -", "sweep - --step 25 --csv", "sweep - --plain", "curve - 30 30 40")
  with_tool(() => {
    expect run_command(command, input: study)
      == refusal("invalid study: the setting \"{name}\" would repeat another column's heading")
  })
}

test "a name may be a time at which there's no sample" with scenarios {
  rows = """
    20 min,milled 5 min,coarse,2 min,5 min,10 min,15 min,30 min,60 min,gap
    0,75,25,56.73,79.28,92.07,96.53,99.61,100.00,4.00
    25,25,50,53.23,71.85,86.51,93.66,99.24,100.00,5.77
    25,50,25,64.01,81.79,92.48,96.60,99.61,100.00,5.79
    50,0,50,60.62,74.35,86.88,93.70,99.23,100.00,4.00
    """

  study = leveled_with_names("20 min", "milled 5 min", "coarse")
  with_tool(() => {
    expect run_command("sweep - --step 25 --csv{each("", " --plain")}", input: study)
      == CommandResult { stdout: "{rows}\n" }
  })
}

test "a setting that's named f2 is refused only where f2 is a column" with scenarios {
  name = each("f2", " F2 ")
  study = with_costs(example, "3", "2", "1").replace("medium", name)
  command = "sweep - --step 5{each("", " --csv", " --tradeoff", " --plain")}"
  with_tool(() => {
    expect run_command("{command} --f2", input: study)
      == refusal("with --f2, the setting \"{name}\" would repeat another column's heading")
    expect run_command(command, input: study).exit_code == 0
    expect run_command("curve - 25 30 45 --f2", input: study).stdout.contains("Similarity (f2): ")
  })
}
