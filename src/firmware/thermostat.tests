import /src/mirror { Mirror }
import /src/weather { Conditions }

const dry = Conditions { air_celsius: 0.0, humidity_percent: 0.0 }

// Returns the mirror's temperature after each second.
fn Thermostat.run(edit self, edit rig: Mirror, setpoint: Temperature, seconds: Int) -> List<F64> {
  var path = List<F64>()
  for _ in 0..seconds {
    measured = rig.sample(dry).mirror else panic("the thermometer works")
    rig.advance(@drive_toward(setpoint, measured), dry)
    path.push(rig.celsius)
  }

  path
}

test "the mirror reaches a setpoint with no offset, and hardly overshoots" {
  setpoint = each(-50_000, -300, 85_000)
  var thermostat = Thermostat(), rig = Mirror(0.0, 1)
  path = thermostat.run(edit rig, setpoint, 120)
  wanted = F64(setpoint) / 1000.0
  expect (rig.celsius - wanted).abs() < 0.005
  expect path.all(celsius => celsius.abs() < wanted.abs() + 0.5)
}

test "an hour of asking the impossible doesn't wind it up" {
  var thermostat = Thermostat(), rig = Mirror(0.0, 1)
  _ = thermostat.run(edit rig, -100_000, 3600)
  _ = thermostat.run(edit rig, -10_000, 15)
  expect (rig.celsius + 10.0).abs() < 0.5
}
