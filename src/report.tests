import ./firmware/controller { Output }
import ./firmware/device { Sample }
import ./weather { Conditions }

expect clock(3_599_999_999) == "999999:59:59"
expect degrees(-5) == "  -0.005"

test "each change of state or label is printed at once, and other readings at the interval" {
  frost = Status.measuring(Reading(:frost, -20_000, -20_000))
  doubtful = Status.measuring(Reading(:doubtful, -250, 0))
  var seconds: List<Status> = [
    :cleaning,
    :cleaning,
    :settling,
    frost,
    frost,
    frost,
    frost,
    doubtful,
  ]
  seconds += [:settling, doubtful, :fault(:dark_beam), :fault(:dark_beam), :fault(:bake_failed)]

  var logbook = Logbook(3), printed = ""
  for time, second in seconds { logbook.record(time, second, line => printed.add(line)) }
  expect printed.lines() == [
    "   0:00:00  cleaning",
    "   0:00:02  settling",
    "   0:00:03  measuring",
    "   0:00:03  frost      -20.000    103.261     82.0%",
    "   0:00:06  frost      -20.000    103.261     82.0%",
    "   0:00:07  doubtful    -0.250          -         -",
    "   0:00:08  settling",
    "   0:00:09  measuring",
    "   0:00:09  doubtful    -0.250          -         -",
    "   0:00:10  fault dark_beam",
    "   0:00:12  fault bake_failed",
  ]
}

test "the summary prints each count under its own name" {
  dew = Status.measuring(Reading(:dew, 5000, 10_000))
  frost = Status.measuring(Reading(:frost, -5000, 0))
  doubtful = Status.measuring(Reading(:doubtful, -250, 0))
  spells: List<(Status, Int)> = [
    (:cleaning, 5),
    (:settling, 4),
    (dew, 20),
    (doubtful, 30),
    (frost, 50),
    (:cleaning, 1),
    (:fault(:dark_beam), 7),
  ]

  var totals = Tally()
  for (state, seconds) in spells {
    for _ in 0..seconds { totals.count(state) }
  }

  expect summary(totals).lines() == [
    "# 117 s: 100 measuring, 4 settling, 6 cleaning, 7 fault",
    "# measuring: 20 s dew, 50 s frost, 30 s doubtful",
    "# cleaning gaps: 2, the longest 9 s",
  ]
}

test "a trace line has the signals, the drive and what the film really is" {
  conditions = Conditions { air_celsius: -20.0, humidity_percent: 60.0 }
  var rig = Mirror(-20.0, 1)
  var second = Second {
    time: 61,
    conditions,
    sample: Sample { mirror: -45_250, air: -20_000, beam: 666_000 },
    output: Output { drive: -full_drive, status: :settling },
  }

  expect trace_line(second, rig) == "   0:01:01   -45.250   666000  -100%  none       settling\n"

  for _ in 0..30 { rig.advance(-full_drive, conditions) }
  second.sample.mirror = none
  second.output = Output { drive: 0, status: :fault(:no_thermometer) }
  expect trace_line(second, rig)
    == "   0:01:01         -   666000     0%  ice        fault no_thermometer\n"
}
