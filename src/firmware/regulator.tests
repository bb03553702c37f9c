import /src/mirror { Mirror }
import /src/weather { Conditions }
import ./steadiness { Window }
import ./thermostat { Thermostat }

test "one tuning holds the film steady, from arctic air to a hot fog" {
  air_celsius = each(-55.0, -40.0, -20.0, 0.0, 20.0, 50.0)
  conditions = Conditions { air_celsius, humidity_percent: each(40.0, 100.0) }
  var rig = Mirror(air_celsius, 1), window = Window()
  var regulator = Regulator(), thermostat = Thermostat()
  for _ in 0..2000 {
    sample = rig.sample(conditions)
    seen = Observation {
      mirror: sample.mirror else panic("the thermometer works"),
      film: observation.film_from(sample.beam, 1_000_000) else panic("the beam is clear"),
    }

    window.observe(seen)
    regulator.observe(seen, :doubtful)
    setpoint = regulator.setpoint(seen.film, :doubtful)
    rig.advance(thermostat.drive_toward(setpoint, seen.mirror), conditions)
  }

  expect window.is_steady()
}

test "a film that's too thick is warmed, and one that's too thin is cooled" {
  label = each(Label.all)
  var regulator = Regulator()
  for _ in 0..200 {
    regulator.observe(Observation { mirror: -8000, film: target_film }, label)
  }

  expect (regulator.balance_point(label) + 8000).abs() <= 1
  expect regulator.setpoint(target_film, label) == regulator.balance_point(label)
  expect regulator.setpoint(target_film * 11 / 10, label) > -7900
  expect regulator.setpoint(target_film * 9 / 10, label) < -8100
}
