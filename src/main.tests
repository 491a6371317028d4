// These tests, and those in commands/, run the real main on a simulated machine.
import server/scenarios { CommandResult, run_command, start_command }
import ./commands/inputs { example }

pub fn with_tool(scene: fn()) {
  scenarios.run(main, autostart: false, files: [("study.json", example)], scene)
}

pub fn refusal(message: Str) -> CommandResult {
  CommandResult { exit_code: 2, stderr: "dissolve: {message}\n" }
}

test "a bad study or blend is refused" with scenarios {
  with_tool(() => {
    expect run_command("curve x 100") == refusal(`"x": no such file or folder`)
    expect run_command("curve - 100", input: example.replace("200", "-2"))
      == refusal(`invalid study: "dose_mg": must be from 1e-9 to 1e9`)
    expect run_command("curve study.json 50 50")
      == refusal("give one share for each milling setting")
    expect run_command("curve study.json 33 33 33") == refusal("the shares must total 100")
    expect run_command("curve study.json 33.5 33.5 33").exit_code == 2
    expect run_command("curve study.json -10 10 100").exit_code == 2
    expect run_command("--help").stdout.contains("usage")
  })
}

test "a reader that goes away ends the tool with 141" with scenarios {
  with_tool(() => {
    process = start_command("curve study.json 25 30 45")
    process.close_output()
    expect process.wait_for_exit(1m) == 141
  })
}
