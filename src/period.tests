import ./firmware/controller { Output }
import ./firmware/device { Sample, Temperature }
import ./firmware/status { Status }
import ./weather { Conditions }

// Some seconds in a row that are all alike.
data Spell { seconds: Int, status: Status = :settling, air: Temperature = 0 }

// A period of ten minutes that begins with these spells.
fn period_of(spells: [Spell]) -> Period {
  var period = Period.around(0, 600)
  for spell in spells {
    for _ in 0..spell.seconds {
      period.add(Second {
        time: period.counts.seconds(),
        conditions: Conditions { air_celsius: 40.0, humidity_percent: 1.0 },
        sample: Sample { mirror: none, air: spell.air, beam: 0 },
        output: Output { drive: 0, status: spell.status },
      })
    }
  }

  period
}

test "the air is the thermometer's mean over the seconds of the run, whatever their state" {
  period = period_of([
    Spell { seconds: 1, status: :cleaning, air: -9000 },
    Spell { seconds: 3, status: :fault(:dark_beam), air: 1000 },
  ])

  expect period.air_celsius().text() == "-1.50"
}

test "the air is rounded once, with halves away from zero, and zero has no sign" {
  (first, second, text) = each(
    (5, 5, "0.01"),
    (-5, -5, "-0.01"),
    (4, 5, "0.00"),
    (-4, -5, "0.00"),
    (-20_020, -20_030, "-20.03"),
  )

  period = period_of([Spell { seconds: 1, air: first }, Spell { seconds: 1, air: second }])
  expect period.air_celsius().text() == text
}
