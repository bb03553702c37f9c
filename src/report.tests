expect clock(3_599_999_999) == "999999:59:59"
expect degrees(-5) == "  -0.005"

test "each change of state or label is printed at once, and other readings at the interval" {
  frost = Status.measuring(Reading(:frost, -20_000, -20_000))
  doubtful = Status.measuring(Reading(:doubtful, -250, 0))
  var seconds: List<Status> = [
    :cleaning,
    :cleaning,
    :settling,
    frost,
    frost,
    frost,
    frost,
    doubtful,
  ]
  seconds += [:settling, doubtful, :fault(:dark_beam), :fault(:dark_beam), :fault(:bake_failed)]

  var logbook = Logbook(3), printed = ""
  for time, second in seconds { logbook.record(time, second, line => printed.add(line)) }
  expect printed.lines() == [
    "   0:00:00  cleaning",
    "   0:00:02  settling",
    "   0:00:03  measuring",
    "   0:00:03  frost      -20.000    103.261     82.0%",
    "   0:00:06  frost      -20.000    103.261     82.0%",
    "   0:00:07  doubtful    -0.250          -         -",
    "   0:00:08  settling",
    "   0:00:09  measuring",
    "   0:00:09  doubtful    -0.250          -         -",
    "   0:00:10  fault dark_beam",
    "   0:00:12  fault bake_failed",
  ]
}
