// These tests run the real main on a simulated machine.
import server/scenarios { CommandResult, run_command }

const mild = "0:00 10 70 0\n0:05 10 70 0\n"

fn with_tool(scene: fn()) {
  scenarios.run(main, autostart: false, files: [("mild", mild)], scene)
}

test "the weather comes from a file or from standard input" with scenarios {
  with_tool(() => {
    from_file = run_command("mild")
    expect from_file.exit_code == 0 and from_file.stdout.contains("# 300 s")
    expect run_command("", input: mild) == from_file
    expect run_command("-", input: mild) == from_file
  })
}

test "bad weather exits with 1, and a missing file with 2, before any output" with scenarios {
  with_tool(() => {
    expect run_command("", input: "{mild}0:04 10 70 0") == CommandResult {
      exit_code: 1,
      stderr: "hygrometer: line 3: the time must be later than the row before\n",
    }

    expect run_command("x")
      == CommandResult { exit_code: 2, stderr: "hygrometer: \"x\": no such file or folder\n" }
  })
}
