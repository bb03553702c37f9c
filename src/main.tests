// These tests run the real main on a simulated machine.
import random
import server/scenarios { CommandResult, run_command, write_file }
import ./made_up_weather { drawn_mishap }
import ./series_model

const mild = "0:00 10 70 0\n0:05 10 70 0\n"

fn with_tool(scene: fn()) {
  scenarios.run(main, autostart: false, files: [("mild", mild)], scene)
}

// With this, the log has only the first reading after a break or with a new label. A bake breaks
// the readings long before ten hours are up.
const only_after_breaks = "--every 36000"

const series_heading = "start,air_c,vapor_pa,dew_point_c,frost_point_c,humidity,humidity_ice,flag,"
  + "dew_s,frost_s,doubtful_s,settling_s,cleaning_s,fault_s"

// Expects the command to succeed, and to print exactly these lines.
fn expect_output(options: Str, input: Str, lines: Str) {
  with_tool(() => {
    expect run_command(options, input: input) == CommandResult { exit_code: 0, stdout: "{lines}\n" }
  })
}

// Expects the command to exit with 2 before any output, and to name the option that's wrong.
fn expect_refusal(options: Str, wrong_option: Str) {
  with_tool(() => {
    refused = run_command(options, input: "0:00 -20 70 5\n1:00 -20 70 5\n")
    expect refused.exit_code == 2 and refused.stdout == "" and refused.stderr.contains(wrong_option)
  })
}

test "the weather comes from a file or from standard input" with scenarios {
  with_tool(() => {
    from_file = run_command("mild")
    expect from_file.exit_code == 0 and from_file.stdout.contains("# 300 s")
    expect run_command("", input: mild) == from_file
    expect run_command("-", input: mild) == from_file
  })
}

test "a file may have comments, blank lines, tabs and CR LF" with scenarios {
  with_tool(() => {
    write_file(
      "night.txt",
      "# a cold night\r\n6:00\t-12.5 80 5\r\n\r\n6:05:30 -12.6 80 5  # the end\r\n",
    )
    log = """
      #     time  what      mirror_c   vapor_pa  humidity
         6:00:00  cleaning
         6:00:14  settling
         6:02:06  measuring
         6:02:06  frost      -13.625    187.528     80.0%
         6:03:06  frost      -13.635    187.356     80.0%
         6:04:06  frost      -13.656    186.997     80.0%
         6:05:06  frost      -13.669    186.774     80.0%
      # 330 s: 204 measuring, 112 settling, 14 cleaning, 0 fault
      # measuring: 0 s dew, 204 s frost, 0 s doubtful
      # cleaning gaps: 1, the longest 126 s
      """
    expect run_command("night.txt --seed 7") == CommandResult { exit_code: 0, stdout: "{log}\n" }
  })
}

test "bad weather exits with 1, and a missing file with 2, before any output" with scenarios {
  with_tool(() => {
    expect run_command("", input: "{mild}0:04 10 70 0") == CommandResult {
      exit_code: 1,
      stderr: "hygrometer: line 3: the time must be later than the row before\n",
    }

    expect run_command("", input: "0:00 10 70 0") == CommandResult {
      exit_code: 1,
      stderr: "hygrometer: a history needs at least two rows, for its start and its end\n",
    }

    expect run_command("x")
      == CommandResult { exit_code: 2, stderr: "hygrometer: \"x\": no such file or folder\n" }
  })
}

fn seconds_of(clock: Str) -> Int {
  var seconds = 0
  for digits in clock.split(':') {
    seconds = seconds * 60 + (digits.to_int() else panic("a time"))
  }

  seconds
}

test "the printed states cover each second once, and readings come only while measuring"
    with scenarios {
  with_tool(() => {
    input = "1:00 10 70 0\n1:05 10 70 0 beam_blocked\n1:06 10 70 0\n1:12 10 70 0"
    lines = run_command("--every 1", input: input).stdout.lines()
    var spent = Map<Text, Int>(), state = "", since = 3600, readings = 0
    for line in lines.filter(text => not text.starts_with("#")) {
      words = line.words().list()
      if words[1] == "dew" {
        expect state == "measuring"
        readings += 1
      } else {
        spent.get_or_insert(state, 0) += seconds_of(words[0]) - since
        since = seconds_of(words[0])
        state = words[1]
      }
    }

    spent.get_or_insert(state, 0) += 4320 - since
    (settling, cleaning) = (spent.get("settling") else 0, spent.get("cleaning") else 0)
    expect spent.get("") == 0 and spent.get("measuring") == readings and spent.get("fault") == 60
    expect readings > 300
    expect lines.has(
      "# 720 s: {readings} measuring, {settling} settling, {cleaning} cleaning, 60 fault"
    )
  })
}

test "a trace has a line for each second, and the seed changes only the noise" with scenarios {
  with_tool(() => {
    traced = run_command("mild --trace").stdout
    expect traced.lines().count(line => not line.starts_with("#")) == 300
    expect traced.contains("none       cleaning") and traced.contains("water      measuring")
    expect run_command("mild --trace --seed 1").stdout == traced
    expect run_command("mild --trace --seed 2").stdout != traced
    expect run_command("mild --seed 2").stdout.contains(" 70.0%")
  })
}

test "a trace shows a dead thermometer as a dash, with the cooler off" with scenarios {
  expect_output(
    "--trace",
    "0:00 10 70 0\n0:00:03 10 70 0 thermometer_dead\n0:00:05 10 70 0\n0:00:08 10 70 0",
    """
      #     time  mirror_c     beam  drive  real_film  state
         0:00:00    10.001  1000004   100%  none       cleaning
         0:00:01    22.144  1000003   100%  none       cleaning
         0:00:02    33.419  1000001   100%  none       cleaning
         0:00:03         -  1000003     0%  none       fault no_thermometer
         0:00:04         -  1000004     0%  none       fault no_thermometer
         0:00:05    39.223  1000007   100%  none       cleaning
         0:00:06    49.279  1000005   100%  none       cleaning
         0:00:07    58.614  1000007   100%  none       cleaning
      # 8 s: 0 measuring, 0 settling, 6 cleaning, 2 fault
      # measuring: 0 s dew, 0 s frost, 0 s doubtful
      # cleaning gaps: 2, the longest 3 s
      """,
  )
}

test "readings are printed once a minute, unless another interval is given" with scenarios {
  with_tool(() => {
    (option, interval) = each(("", 60), ("--every 45", 45))
    lines = run_command("mild {option}").stdout.lines().filter(line => line.ends_with("%"))
    times = lines.map(line => seconds_of(line.words().list()[0]))
    expect times.size >= 3
    for index, time in times { expect time == times[0] + index * interval }
  })
}

test "an interval of zero is refused" with scenarios { expect_refusal("mild --every 0", "--every") }

test "a slow film in deep cold is settling, and all in the cleaning gap" with scenarios {
  expect_output(
    "--every 300",
    "0:00 -55 60 5\n0:20 -55 60 5",
    """
      #     time  what      mirror_c   vapor_pa  humidity
         0:00:00  cleaning
         0:00:24  settling
         0:12:43  measuring
         0:12:43  frost      -54.889      2.124     60.0%
         0:17:43  frost      -54.884      2.126     60.1%
      # 1200 s: 437 measuring, 739 settling, 24 cleaning, 0 fault
      # measuring: 0 s dew, 437 s frost, 0 s doubtful
      # cleaning gaps: 1, the longest 763 s
      """,
  )
}

test "the slow film after a later bake is no fault either" with scenarios {
  expect_output(
    only_after_breaks,
    "0:00 -50 26 5\n4:30 -50 26 5",
    """
      #     time  what      mirror_c   vapor_pa  humidity
         0:00:00  cleaning
         0:00:22  settling
         0:15:42  measuring
         0:15:42  frost      -56.761      1.664     26.1%
         1:42:16  settling
         1:42:17  measuring
         1:42:17  frost      -56.790      1.658     26.0%
         2:57:09  settling
         2:57:10  measuring
         2:57:10  frost      -56.786      1.659     26.0%
         4:00:22  cleaning
         4:01:02  settling
         4:16:21  measuring
         4:16:21  frost      -56.788      1.659     26.0%
      # 16200 s: 14297 measuring, 1841 settling, 62 cleaning, 0 fault
      # measuring: 0 s dew, 14297 s frost, 0 s doubtful
      # cleaning gaps: 2, the longest 959 s
      """,
  )
}

test "after a reading, air that turns too dry is a fault in 10 minutes" with scenarios {
  expect_output(
    "--every 3600",
    "0:00 -45 60 5\n0:40 -45 60 5\n0:41 -45 3 5\n1:10 -45 3 5",
    """
      #     time  what      mirror_c   vapor_pa  humidity
         0:00:00  cleaning
         0:00:21  settling
         0:05:25  measuring
         0:05:25  frost      -45.613      6.703     60.0%
         0:40:02  settling
         0:50:03  fault out_of_reach
      # 4200 s: 2077 measuring, 905 settling, 21 cleaning, 1197 fault
      # measuring: 0 s dew, 2077 s frost, 0 s doubtful
      # cleaning gaps: 1, the longest 325 s
      """,
  )
}

test "ice that's lost to sudden dry air is frozen again at once" with scenarios {
  expect_output(
    "--every 3600",
    "0:00 -5 90 5\n0:10 -5 90 5\n0:10:10 -5 30 5\n1:00 -5 30 5",
    """
      #     time  what      mirror_c   vapor_pa  humidity
         0:00:00  cleaning
         0:00:13  settling
         0:02:24  measuring
         0:02:24  frost       -5.651    379.957     90.0%
         0:10:02  settling
         0:11:48  measuring
         0:11:48  frost      -17.851    126.694     30.0%
      # 3600 s: 3350 measuring, 237 settling, 13 cleaning, 0 fault
      # measuring: 0 s dew, 3350 s frost, 0 s doubtful
      # cleaning gaps: 1, the longest 144 s
      """,
  )
}

test "a dead cooler is a fault in 10 minutes, and frost is read once it's back" with scenarios {
  input = "0:00 -20 70 5\n0:05 -20 70 5 cooler_dead\n0:20 -20 70 5\n0:30 -20 70 5"
  expect_output("--every 3600", input, """
    #     time  what      mirror_c   vapor_pa  humidity
       0:00:00  cleaning
       0:00:16  settling
       0:02:16  measuring
       0:02:16  frost      -21.632     88.210     70.0%
       0:05:01  settling
       0:15:01  fault out_of_reach
       0:20:10  settling
       0:22:10  measuring
       0:22:10  frost      -21.636     88.176     70.0%
    # 1800 s: 635 measuring, 840 settling, 16 cleaning, 309 fault
    # measuring: 0 s dew, 635 s frost, 0 s doubtful
    # cleaning gaps: 1, the longest 136 s
    """)
}

test "a freeze that was given up waits 30 minutes" with scenarios {
  expect_output(
    "--every 3600",
    "0:00 30 10 5\n0:40 30 10 5",
    """
      #     time  what      mirror_c   vapor_pa  humidity
         0:00:00  cleaning
         0:00:09  settling
         0:04:06  measuring
         0:04:06  doubtful    -4.960          -         -
         0:31:32  settling
         0:35:05  measuring
         0:35:05  doubtful    -4.964          -         -
      # 2400 s: 1941 measuring, 450 settling, 9 cleaning, 0 fault
      # measuring: 0 s dew, 0 s frost, 1941 s doubtful
      # cleaning gaps: 1, the longest 246 s
      """,
  )
}

test "a bake that fails is tried every 10 minutes, until the cooler is back" with scenarios {
  expect_output(
    only_after_breaks,
    "0:00 10 70 0 cooler_dead\n0:15 10 70 0\n0:30 10 70 0",
    """
      #     time  what      mirror_c   vapor_pa  humidity
         0:00:00  cleaning
         0:01:30  fault bake_failed
         0:11:30  cleaning
         0:13:00  fault bake_failed
         0:23:00  cleaning
         0:23:11  settling
         0:25:04  measuring
         0:25:04  dew          4.776    858.259     70.0%
      # 1800 s: 296 measuring, 113 settling, 191 cleaning, 1200 fault
      # measuring: 296 s dew, 0 s frost, 0 s doubtful
      # cleaning gaps: 3, the longest 124 s
      """,
  )
}

test "thick ice that's melted and frozen over and over is baked off early" with scenarios {
  expect_output(
    only_after_breaks,
    "0:00 -30 80 100\n2:30 -30 80 100\n2:32 20 25.7 100\n3:10 20 25.7 100",
    """
      #     time  what      mirror_c   vapor_pa  humidity
         0:00:00  cleaning
         0:00:17  settling
         0:02:33  measuring
         0:02:33  frost      -29.282     40.966     80.1%
         2:30:01  settling
         3:00:07  cleaning
         3:00:47  settling
         3:02:43  measuring
         3:02:43  doubtful    -0.266          -         -
      # 11400 s: 9285 measuring, 2058 settling, 57 cleaning, 0 fault
      # measuring: 0 s dew, 8848 s frost, 437 s doubtful
      # cleaning gaps: 2, the longest 156 s
      """,
  )
}

test "meltwater just below zero isn't frozen again, and is read as doubtful" with scenarios {
  expect_output(
    only_after_breaks,
    "0:00 1.4 90 93\n0:50:20 -40 19 93 cooler_dead\n0:50:32 11.3 45 93\n"
      + "0:51:35 8.4 54.4 93\n1:40 8.4 54.4 93",
    """
      #     time  what      mirror_c   vapor_pa  humidity
         0:00:00  cleaning
         0:00:12  settling
         0:53:05  measuring
         0:53:05  doubtful    -0.284          -         -
      # 6000 s: 2815 measuring, 3173 settling, 12 cleaning, 0 fault
      # measuring: 0 s dew, 0 s frost, 2815 s doubtful
      # cleaning gaps: 1, the longest 3185 s
      """,
  )
}

test "frost that's too cold to read is a fault 30 minutes after the bake" with scenarios {
  expect_output(
    only_after_breaks,
    "0:00 -60 54 0\n0:40 -60 54 0",
    """
      #     time  what      mirror_c   vapor_pa  humidity
         0:00:00  cleaning
         0:00:26  settling
         0:30:26  fault out_of_reach
      # 2400 s: 0 measuring, 1800 settling, 26 cleaning, 574 fault
      # measuring: 0 s dew, 0 s frost, 0 s doubtful
      # cleaning gaps: 1, the longest 1826 s
      """,
  )
}

test "a row for each hour, with the run's first and last flagged as partial" with scenarios {
  expect_output(
    "--csv 3600",
    "5:50 -12 80 5\n8:10 -15 73 5",
    """
      {series_heading}
      5:00:00,-12.11,,,,,,partial,0,472,0,114,14,0
      6:00:00,-12.86,178.385,-15.88,-14.17,78.0,88.6,ok,0,3600,0,0,0,0
      7:00:00,-14.14,154.514,-17.60,-15.73,75.0,86.3,ok,0,3600,0,0,0,0
      8:00:00,-14.89,,,,,,partial,0,600,0,0,0,0
      """,
  )
}

test "an hour that's mostly doubtful has no humidity" with scenarios {
  expect_output(
    "--csv 3600",
    "1:00 3 92 2\n4:00 -0.5 88 2",
    """
      {series_heading}
      1:00:00,2.42,663.068,1.13,,91.3,,ok,3475,0,0,113,12,0
      2:00:00,1.25,,,,,,doubtful,974,0,2626,0,0,0
      3:00:00,0.08,540.344,-1.69,-1.49,88.5,,ok,0,2929,306,365,0,0
      """,
  )
}

test "dew and frost readings are averaged together" with scenarios {
  expect_output(
    "--csv 21600",
    "0:00 4 92 2\n6:00 -3 86 2",
    """
      {series_heading}
      0:00:00,0.50,566.990,-1.03,-0.91,88.9,,ok,7343,10506,3056,660,35,0
      """,
  )
}

test "a period that's mostly a fault is flagged, and half of one is enough for a mean"
    with scenarios {
  input = "0:05 -20 71 5 thermometer_dead\n0:15 -20 71 5\n0:25 -20 71 5"
  expect_output("--csv 600", input, """
    {series_heading}
    0:00:00,-20.00,,,,,,partial,0,0,0,0,0,300
    0:10:00,-20.00,,,,,,fault,0,165,0,119,16,300
    0:20:00,-20.00,89.438,-23.91,-21.49,71.0,86.6,ok,0,300,0,0,0,0
    """)
}

test "days start at multiples of 24 hours, and the air may be over saturation for ice"
    with scenarios {
  expect_output(
    "--csv 86400",
    "24:00 -20 100 5\n60:00 -30 100 5",
    """
      {series_heading}
      24:00:00,-23.33,95.346,-23.19,-20.83,100.0,126.1,ok,0,85521,0,698,181,0
      48:00:00,-28.33,,,,,,partial,0,42721,0,377,102,0
      """,
  )
}

test "a larger cover refuses a period that half would have let through" with scenarios {
  expect_output(
    "--csv 600 --cover 75",
    "0:00 -55 54 5\n0:30 -55 54 5",
    """
      {series_heading}
      0:00:00,-55.00,,,,,,settling,0,0,0,576,24,0
      0:10:00,-55.00,,,,,,settling,0,365,0,235,0,0
      0:20:00,-55.00,1.913,-59.95,-55.70,54.1,91.4,ok,0,600,0,0,0,0
      """,
  )
}

test "a full cover needs every second, and a fault wins a tie with cleaning" with scenarios {
  expect_output(
    "--csv 60 --cover 100",
    "0:00 -10 80 5 beam_blocked\n0:02 -10 80 5\n0:06 -10 80 5",
    """
      {series_heading}
      0:00:00,-10.00,,,,,,cleaning,0,0,0,0,60,0
      0:01:00,-10.00,,,,,,fault,0,0,0,0,30,30
      0:02:00,-10.00,,,,,,settling,0,0,0,47,13,0
      0:03:00,-10.00,,,,,,settling,0,0,0,60,0,0
      0:04:00,-10.00,,,,,,settling,0,49,0,11,0,0
      0:05:00,-10.00,229.632,-12.80,-11.39,80.0,88.4,ok,0,60,0,0,0,0
      """,
  )
}

test "a mistake in the series' options exits with 2, and names the option" with scenarios {
  (options, name) = each(
    ("--csv 7000", "--csv"),
    ("--csv 0", "--csv"),
    ("--csv -60", "--csv"),
    ("--csv 54", "--csv"),
    ("--csv 172800", "--csv"),
    ("--csv 60.0", "--csv"),
    ("--csv 99999999999999999999", "--csv"),
    ("--csv", "--csv"),
    ("--csv 60 --cover 0", "--cover"),
    ("--csv 60 --cover 101", "--cover"),
    ("--csv 60 --cover 50.5", "--cover"),
    ("--cover 50", "--cover"),
    ("--csv 3600 --every 60", "--every"),
    ("--trace --csv 3600", "--trace"),
  )

  expect_refusal(options, name)
}

test "bad weather exits with 1 before the series' header" with scenarios {
  with_tool(() => {
    refused = run_command("--csv 60", input: "{mild}0:04 10 70 0")
    expect refused.exit_code == 1 and refused.stdout == ""
  })
}

test "two rows at one time are refused, by a line number that counts comments" with scenarios {
  with_tool(() => {
    refused = run_command(
      "--csv 60",
      input: "# two rows at one time\n0:00 10 70 0\n0:05 10 70 0\n0:05 10 60 0\n",
    )
    expect refused.exit_code == 1 and refused.stdout == "" and refused.stderr.contains("line 4")
  })
}

// A few hours that start at any second. The air is often near zero, where the film is doubtful.
fn drawn_weather(edit rng: random.Rng) -> Text {
  var text = "", time = rng.below(200_000)
  usual_air = if rng.chance(0.4) { 0.0 } else { -60.0 + 100.0 * rng.float() }
  for _ in 0..rng.between(2, 5) {
    air = (100.0 * (usual_air - 2.0 + 4.0 * rng.float())).round() / 100.0
    mishap = drawn_mishap(edit rng, 0.15)
    text += made_up_weather.row(time, air, F64(rng.between(80, 100)), rng.between(0, 100), mishap)
    time += rng.between(1, 4000)
  }

  text
}

// The counts that end each row, added up and put in the words of the log's summary.
fn summary_of(rows: [Str]) -> Text {
  var totals = [0; 6]
  for row in rows {
    for index, cell in row.split(',').list()[8..] {
      totals[index] += cell.to_int() else panic("a count")
    }
  }

  [dew, frost, doubtful, settling, cleaning, fault] = totals
  "# {totals.sum()} s: {dew + frost + doubtful} measuring, {settling} settling, "
    + "{cleaning} cleaning, {fault} fault\n"
    + "# measuring: {dew} s dew, {frost} s frost, {doubtful} s doubtful\n"
}

test "the series matches a slow model, and its counts add up to the log's summary" with scenarios {
  set_time_limit(120s)
  (option, bake_every) = each(("", none), ("--bake-every 3600", BakeInterval.of(3600)))
  with_tool(() => {
    var rng = random.new(1), flags = Set<Text>()
    for _ in 0..200 {
      (input, seed) = (drawn_weather(edit rng), rng.next())
      length = rng.choice([60, 64, 75, 600, 675, 3600, 86_400]) else panic("there are seven")
      cover = rng.choice([1, 50, 100, rng.between(1, 100)]) else panic("there are four")
      printed =
        run_command("--csv {length} --cover {cover} --seed {seed} {option}", input: input).stdout
      rows = printed.lines()[1..]
      expect rows.join("\n") == series_model.rows(input, seed, length, cover, bake_every).join("\n")
      expect run_command("--seed {seed} {option}", input: input).stdout.contains(summary_of(rows))
      for row in rows { flags.add(row.split(',').list()[7]) }
    }

    expect flags.size == 6
  })
}

test "bakes begin on the clock, and don't drift" with scenarios {
  expect_output(
    "--bake-every 14400 {only_after_breaks}",
    "0:00 -12 80 5\n9:00 -15 85 5",
    """
      #     time  what      mirror_c   vapor_pa  humidity
         0:00:00  cleaning
         0:00:14  settling
         0:02:06  measuring
         0:02:06  frost      -13.158    195.679     80.0%
         4:00:00  cleaning
         4:00:32  settling
         4:02:23  measuring
         4:02:23  frost      -14.033    180.656     82.3%
         8:00:00  cleaning
         8:00:32  settling
         8:02:19  measuring
         8:02:19  frost      -14.930    166.366     84.5%
      # 32400 s: 31992 measuring, 330 settling, 78 cleaning, 0 fault
      # measuring: 0 s dew, 31992 s frost, 0 s doubtful
      # cleaning gaps: 3, the longest 143 s
      """,
  )
}

test "a time that comes soon after the first bake is passed over" with scenarios {
  expect_output(
    "--bake-every 3600 {only_after_breaks}",
    "1:50 8 80 5\n3:30 8 80 5",
    """
      #     time  what      mirror_c   vapor_pa  humidity
         1:50:00  cleaning
         1:50:11  settling
         1:52:03  measuring
         1:52:03  dew          4.756    857.055     80.0%
         3:00:00  cleaning
         3:00:22  settling
         3:02:18  measuring
         3:02:18  dew          4.755    856.995     80.0%
      # 6000 s: 5739 measuring, 228 settling, 33 cleaning, 0 fault
      # measuring: 5739 s dew, 0 s frost, 0 s doubtful
      # cleaning gaps: 2, the longest 138 s
      """,
  )
}

test "a time exactly 30 minutes after a bake is kept, and the times go on past midnight"
    with scenarios {
  expect_output(
    "--bake-every 5400 {only_after_breaks}",
    "23:29:48 5 90 5\n25:45 5 90 5",
    """
      #     time  what      mirror_c   vapor_pa  humidity
        23:29:48  cleaning
        23:30:00  settling
        23:31:51  measuring
        23:31:51  dew          3.494    784.515     90.0%
        24:00:00  cleaning
        24:00:17  settling
        24:02:10  measuring
        24:02:10  dew          3.495    784.570     90.0%
        25:30:00  cleaning
        25:30:22  settling
        25:32:17  measuring
        25:32:17  dew          3.497    784.680     90.0%
      # 8112 s: 7722 measuring, 339 settling, 51 cleaning, 0 fault
      # measuring: 7722 s dew, 0 s frost, 0 s doubtful
      # cleaning gaps: 3, the longest 137 s
      """,
  )
}

test "a time in a sensor's fault is passed over, and the next is kept" with scenarios {
  input = "0:00 -8 80 5\n0:50 -8 80 5 thermometer_dead\n1:10 -8 80 5\n2:20 -8 80 5"
  expect_output("--bake-every 3600 {only_after_breaks}", input, """
    #     time  what      mirror_c   vapor_pa  humidity
       0:00:00  cleaning
       0:00:14  settling
       0:02:15  measuring
       0:02:15  frost       -9.636    268.412     80.0%
       0:50:00  fault no_thermometer
       1:10:00  cleaning
       1:10:25  settling
       1:12:24  measuring
       1:12:24  frost       -9.630    268.555     80.0%
       2:00:00  cleaning
       2:00:24  settling
       2:02:25  measuring
       2:02:25  frost       -9.635    268.436     80.0%
    # 8400 s: 6776 measuring, 361 settling, 63 cleaning, 1200 fault
    # measuring: 0 s dew, 6776 s frost, 0 s doubtful
    # cleaning gaps: 3, the longest 145 s
    """)
}

test "a time is kept while the air is out of reach" with scenarios {
  expect_output(
    "--bake-every 3600 {only_after_breaks}",
    "0:00 -65 40 5\n1:30 -65 40 5",
    """
      #     time  what      mirror_c   vapor_pa  humidity
         0:00:00  cleaning
         0:00:28  settling
         0:10:28  fault out_of_reach
         1:00:00  cleaning
         1:00:35  settling
         1:10:35  fault out_of_reach
      # 5400 s: 0 measuring, 1200 settling, 63 cleaning, 4137 fault
      # measuring: 0 s dew, 0 s frost, 0 s doubtful
      # cleaning gaps: 2, the longest 635 s
      """,
  )
}

test "a series has its bakes on the clock too, wherever the weather begins" with scenarios {
  expect_output(
    "--bake-every 10800 --csv 3600",
    "5:20 6 85 10\n10:00 8 80 10",
    """
      {series_heading}
      5:00:00,6.14,798.894,3.75,,84.6,,ok,2276,0,0,112,12,0
      6:00:00,6.50,810.176,3.95,,83.7,,ok,3460,0,0,116,24,0
      7:00:00,6.93,823.422,4.18,,82.7,,ok,3600,0,0,0,0,0
      8:00:00,7.36,836.932,4.42,,81.6,,ok,3600,0,0,0,0,0
      9:00:00,7.79,850.699,4.65,,80.5,,ok,3455,0,0,117,28,0
      """,
  )
}

test "a trace shows the bake from the clock's very second" with scenarios {
  with_tool(() => {
    traced = run_command("--bake-every 3600 --trace", input: "0:20 10 70 0\n1:00:01 10 70 0").stdout
    [before, at] =
      traced.lines().filter(line => not line.starts_with("#")).last_items(2) else panic("two")
    expect before.contains("0:59:59") and before.ends_with("measuring")
    expect at.contains("1:00:00") and at.ends_with("cleaning")
  })
}

test "a mistake in --bake-every exits with 2, and names the option" with scenarios {
  seconds =
    each("1800", "7000", "3456", "0", "-3600", "172800", "3600.0", "1h", "99999999999999999999", "")
  expect_refusal("--bake-every {seconds}", "--bake-every")
}

test "a run that starts just before a time is on the clock from the next" with scenarios {
  expect_output(
    "--bake-every 14400 {only_after_breaks}",
    "3:31 -12 80 5\n12:10 -12 80 5",
    """
      #     time  what      mirror_c   vapor_pa  humidity
         3:31:00  cleaning
         3:31:14  settling
         3:33:06  measuring
         3:33:06  frost      -13.149    195.839     80.0%
         7:00:00  cleaning
         7:00:30  settling
         7:02:22  measuring
         7:02:22  frost      -13.148    195.857     80.0%
         8:00:00  cleaning
         8:00:25  settling
         8:02:17  measuring
         8:02:17  frost      -13.145    195.911     80.0%
        12:00:00  cleaning
        12:00:31  settling
        12:02:24  measuring
        12:02:24  frost      -13.148    195.857     80.0%
      # 31140 s: 30591 measuring, 449 settling, 100 cleaning, 0 fault
      # measuring: 0 s dew, 30591 s frost, 0 s doubtful
      # cleaning gaps: 4, the longest 144 s
      """,
  )
}

test "a time that a fault's bake passed over is the only one lost" with scenarios {
  input = "0:00 10 80 5\n7:35 10 80 5 beam_blocked\n7:40 10 80 5\n16:10 10 80 5"
  expect_output("--bake-every 14400 {only_after_breaks}", input, """
    #     time  what      mirror_c   vapor_pa  humidity
       0:00:00  cleaning
       0:00:11  settling
       0:02:07  measuring
       0:02:07  dew          6.707    980.909     80.0%
       4:00:00  cleaning
       4:00:29  settling
       4:02:29  measuring
       4:02:29  dew          6.706    980.842     80.0%
       7:35:00  fault dark_beam
       7:40:00  cleaning
       7:40:26  settling
       7:42:25  measuring
       7:42:25  dew          6.702    980.574     80.0%
      11:00:00  cleaning
      11:00:28  settling
      11:02:28  measuring
      11:02:28  dew          6.702    980.574     80.0%
      12:00:00  cleaning
      12:00:23  settling
      12:02:22  measuring
      12:02:22  dew          6.703    980.641     80.0%
      16:00:00  cleaning
      16:00:29  settling
      16:02:29  measuring
      16:02:29  dew          6.704    980.708     80.0%
    # 58200 s: 57040 measuring, 714 settling, 146 cleaning, 300 fault
    # measuring: 57040 s dew, 0 s frost, 0 s doubtful
    # cleaning gaps: 6, the longest 149 s
    """)
}

test "only the last four-hour bake before midnight is moved" with scenarios {
  expect_output(
    "--bake-every 86400 {only_after_breaks}",
    "23:31 -12 80 5\n48:10 -12 80 5",
    """
      #     time  what      mirror_c   vapor_pa  humidity
        23:31:00  cleaning
        23:31:14  settling
        23:33:06  measuring
        23:33:06  frost      -13.149    195.839     80.0%
        27:31:14  cleaning
        27:31:45  settling
        27:33:37  measuring
        27:33:37  frost      -13.148    195.857     80.0%
        31:31:45  cleaning
        31:32:16  settling
        31:34:08  measuring
        31:34:08  frost      -13.149    195.839     80.0%
        35:32:16  cleaning
        35:32:47  settling
        35:34:39  measuring
        35:34:39  frost      -13.152    195.786     80.0%
        39:32:47  cleaning
        39:33:18  settling
        39:35:11  measuring
        39:35:11  frost      -13.145    195.911     80.0%
        43:33:18  cleaning
        43:33:49  settling
        43:35:41  measuring
        43:35:41  frost      -13.148    195.857     80.0%
        47:00:00  cleaning
        47:00:30  settling
        47:02:22  measuring
        47:02:22  frost      -13.148    195.857     80.0%
        48:00:00  cleaning
        48:00:22  settling
        48:02:13  measuring
        48:02:13  frost      -13.148    195.857     80.0%
      # 88740 s: 87623 measuring, 896 settling, 221 cleaning, 0 fault
      # measuring: 0 s dew, 87623 s frost, 0 s doubtful
      # cleaning gaps: 8, the longest 144 s
      """,
  )
}

test "a bake that's due at the time itself isn't moved" with scenarios {
  expect_output(
    "--bake-every 14400 {only_after_breaks}",
    "3:59:46 -12 80 5\n8:10 -12 80 5",
    """
      #     time  what      mirror_c   vapor_pa  humidity
         3:59:46  cleaning
         4:00:00  settling
         4:01:52  measuring
         4:01:52  frost      -13.149    195.839     80.0%
         8:00:00  cleaning
         8:00:31  settling
         8:02:23  measuring
         8:02:23  frost      -13.148    195.857     80.0%
      # 15014 s: 14745 measuring, 224 settling, 45 cleaning, 0 fault
      # measuring: 0 s dew, 14745 s frost, 0 s doubtful
      # cleaning gaps: 2, the longest 143 s
      """,
  )
}

test "a bake that's due a second before the time is moved" with scenarios {
  expect_output(
    "--bake-every 14400 {only_after_breaks}",
    "3:59:45 -12 80 5\n8:10 -12 80 5",
    """
      #     time  what      mirror_c   vapor_pa  humidity
         3:59:45  cleaning
         3:59:59  settling
         4:01:51  measuring
         4:01:51  frost      -13.149    195.839     80.0%
         7:00:00  cleaning
         7:00:27  settling
         7:02:19  measuring
         7:02:19  frost      -13.151    195.804     80.0%
         8:00:00  cleaning
         8:00:22  settling
         8:02:14  measuring
         8:02:14  frost      -13.149    195.839     80.0%
      # 15015 s: 14616 measuring, 336 settling, 63 cleaning, 0 fault
      # measuring: 0 s dew, 14616 s frost, 0 s doubtful
      # cleaning gaps: 3, the longest 139 s
      """,
  )
}

test "a bake is moved to an hour before the time, even if that isn't on the hour" with scenarios {
  expect_output(
    "--bake-every 17280 {only_after_breaks}",
    "0:00 6 85 5\n5:00 6 85 5",
    """
      #     time  what      mirror_c   vapor_pa  humidity
         0:00:00  cleaning
         0:00:12  settling
         0:02:04  measuring
         0:02:04  dew          3.667    794.148     85.0%
         3:48:00  cleaning
         3:48:26  settling
         3:50:22  measuring
         3:50:22  dew          3.668    794.203     85.0%
         4:48:00  cleaning
         4:48:23  settling
         4:50:19  measuring
         4:50:19  dew          3.671    794.371     85.0%
      # 18000 s: 17595 measuring, 344 settling, 61 cleaning, 0 fault
      # measuring: 17595 s dew, 0 s frost, 0 s doubtful
      # cleaning gaps: 3, the longest 142 s
      """,
  )
}

test "a series has the moved bake too" with scenarios {
  expect_output(
    "--bake-every 28800 --csv 3600",
    "3:40 -20 70 5\n9:00 -20 70 5",
    """
      {series_heading}
      3:00:00,-20.00,,,,,,partial,0,1064,0,120,16,0
      4:00:00,-20.00,88.184,-24.07,-21.64,70.0,85.4,ok,0,3600,0,0,0,0
      5:00:00,-20.00,88.184,-24.07,-21.64,70.0,85.4,ok,0,3600,0,0,0,0
      6:00:00,-20.00,88.184,-24.07,-21.64,70.0,85.4,ok,0,3600,0,0,0,0
      7:00:00,-20.00,88.184,-24.07,-21.64,70.0,85.4,ok,0,3448,0,120,32,0
      8:00:00,-20.00,88.183,-24.07,-21.64,70.0,85.4,ok,0,3456,0,120,24,0
      """,
  )
}

test "without the option, no bake is moved" with scenarios {
  expect_output(
    only_after_breaks,
    "3:31 -12 80 5\n8:10 -12 80 5",
    """
      #     time  what      mirror_c   vapor_pa  humidity
         3:31:00  cleaning
         3:31:14  settling
         3:33:06  measuring
         3:33:06  frost      -13.149    195.839     80.0%
         7:31:14  cleaning
         7:31:45  settling
         7:33:37  measuring
         7:33:37  frost      -13.148    195.857     80.0%
      # 16740 s: 16471 measuring, 224 settling, 45 cleaning, 0 fault
      # measuring: 0 s dew, 16471 s frost, 0 s doubtful
      # cleaning gaps: 2, the longest 143 s
      """,
  )
}
