import ./firmware/controller { Output }
import ./firmware/device { Sample, Temperature }
import ./firmware/status { Reading, Status }
import ./weather { Conditions }

// Some seconds in a row that are all alike.
data Spell { seconds: Int, status: Status = :settling, air: Temperature = 0 }

// A period of ten minutes that begins with these spells.
fn period_of(spells: [Spell]) -> Period {
  var period = Period.around(0, 600)
  for spell in spells {
    for _ in 0..spell.seconds {
      period.add(Second {
        time: period.counts.seconds(),
        conditions: Conditions { air_celsius: 40.0, humidity_percent: 1.0 },
        sample: Sample { mirror: none, air: spell.air, beam: 0 },
        output: Output { drive: 0, status: spell.status },
      })
    }
  }

  period
}

test "the air is the thermometer's mean over the seconds of the run, whatever their state" {
  period = period_of([
    Spell { seconds: 1, status: :cleaning, air: -9000 },
    Spell { seconds: 3, status: :fault(:dark_beam), air: 1000 },
  ])

  expect period.air_celsius().text() == "-1.50"
}

test "the air is rounded once, with halves away from zero, and zero has no sign" {
  (first, second, text) = each(
    (5, 5, "0.01"),
    (-5, -5, "-0.01"),
    (4, 5, "0.00"),
    (-4, -5, "0.00"),
    (-20_020, -20_030, "-20.03"),
  )

  period = period_of([Spell { seconds: 1, air: first }, Spell { seconds: 1, air: second }])
  expect period.air_celsius().text() == text
}

const dew = Status.measuring(Reading(:dew, 5000, 10_000))
const frost = Status.measuring(Reading(:frost, -20_000, -20_000))
const doubtful = Status.measuring(Reading(:doubtful, -250, 0))

test "dew and frost together have to cover the whole period's share, to the second" {
  (cover, needed) = each((1, 6), (50, 300), (75, 450), (100, 600))
  good = each(needed - 1, needed)
  period =
    period_of([Spell { seconds: 2, status: dew }, Spell { seconds: good - 2, status: frost }])
  expect period.flag(cover) == if good == needed { :ok } else { :partial }
  expect (period.humidity(cover) is not none) == (good == needed)
}

test "the flag names what took the most seconds, and a tie goes to the first in the list" {
  // Each of these shares out the 500 seconds that aren't good. Any that are left are partial.
  (fault, cleaning, doubt, settling, flag) = each(
    (100, 100, 100, 100, Flag.partial),
    (101, 100, 100, 100, :fault),
    (125, 125, 125, 125, :fault),
    (124, 125, 125, 125, :cleaning),
    (124, 124, 125, 125, :doubtful),
    (124, 124, 124, 125, :settling),
  )

  period = period_of([
    Spell { seconds: settling, status: :settling },
    Spell { seconds: doubt, status: doubtful },
    Spell { seconds: cleaning, status: :cleaning },
    Spell { seconds: fault, status: :fault(:out_of_reach) },
    Spell { seconds: 100, status: frost },
  ])

  expect period.flag(50) == flag
}

test "only the dew and frost seconds go into the humidity" {
  period = period_of([
    Spell { seconds: 100, status: doubtful, air: 3000 },
    Spell { seconds: 300, status: frost, air: -20_000 },
    Spell { seconds: 200, status: :settling, air: 3000 },
  ])

  average = period.humidity(50) else panic("half of it is good")
  expect average.pascals == 103.261 and average.percent == 82.0
  expect average.percent_over_ice == 100.0
}
