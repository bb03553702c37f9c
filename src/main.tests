// These tests run the real main on a simulated machine.
import server/scenarios { CommandResult, run_command }

const mild = "0:00 10 70 0\n0:05 10 70 0\n"

fn with_tool(scene: fn()) {
  scenarios.run(main, autostart: false, files: [("mild", mild)], scene)
}

test "the weather comes from a file or from standard input" with scenarios {
  with_tool(() => {
    from_file = run_command("mild")
    expect from_file.exit_code == 0 and from_file.stdout.contains("# 300 s")
    expect run_command("", input: mild) == from_file
    expect run_command("-", input: mild) == from_file
  })
}

test "bad weather exits with 1, and a missing file with 2, before any output" with scenarios {
  with_tool(() => {
    expect run_command("", input: "{mild}0:04 10 70 0") == CommandResult {
      exit_code: 1,
      stderr: "hygrometer: line 3: the time must be later than the row before\n",
    }

    expect run_command("", input: "0:00 10 70 0") == CommandResult {
      exit_code: 1,
      stderr: "hygrometer: a history needs at least two rows, for its start and its end\n",
    }

    expect run_command("x")
      == CommandResult { exit_code: 2, stderr: "hygrometer: \"x\": no such file or folder\n" }
  })
}

fn seconds_of(clock: Str) -> Int {
  var seconds = 0
  for digits in clock.split(':') {
    seconds = seconds * 60 + (digits.to_int() else panic("a time"))
  }

  seconds
}

test "the printed states cover each second once, and readings come only while measuring"
    with scenarios {
  with_tool(() => {
    input = "1:00 10 70 0\n1:05 10 70 0 beam_blocked\n1:06 10 70 0\n1:12 10 70 0"
    lines = run_command("--every 1", input: input).stdout.lines()
    var spent = Map<Text, Int>(), state = "", since = 3600, readings = 0
    for line in lines.filter(text => not text.starts_with("#")) {
      words = line.words().list()
      if words[1] == "dew" {
        expect state == "measuring"
        readings += 1
      } else {
        spent.get_or_insert(state, 0) += seconds_of(words[0]) - since
        since = seconds_of(words[0])
        state = words[1]
      }
    }

    spent.get_or_insert(state, 0) += 4320 - since
    (settling, cleaning) = (spent.get("settling") else 0, spent.get("cleaning") else 0)
    expect spent.get("") == 0 and spent.get("measuring") == readings and spent.get("fault") == 60
    expect readings > 300
    expect lines.has(
      "# 720 s: {readings} measuring, {settling} settling, {cleaning} cleaning, 60 fault"
    )
  })
}

test "a trace has a line for each second, and the seed changes only the noise" with scenarios {
  with_tool(() => {
    traced = run_command("mild --trace").stdout
    expect traced.lines().count(line => not line.starts_with("#")) == 300
    expect traced.contains("none       cleaning") and traced.contains("water      measuring")
    expect run_command("mild --trace --seed 1").stdout == traced
    expect run_command("mild --trace --seed 2").stdout != traced
    expect run_command("mild --seed 2").stdout.contains(" 70.0%")
  })
}

test "readings are printed once a minute, unless another interval is given" with scenarios {
  with_tool(() => {
    (option, interval) = each(("", 60), ("--every 45", 45))
    lines = run_command("mild {option}").stdout.lines().filter(line => line.ends_with("%"))
    times = lines.map(line => seconds_of(line.words().list()[0]))
    expect times.size >= 3
    for index, time in times { expect time == times[0] + index * interval }
  })
}

test "an interval of zero is refused" with scenarios {
  with_tool(() => { expect run_command("mild --every 0").exit_code == 2 })
}
