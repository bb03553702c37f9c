import /src/mirror { Mirror }
import /src/weather { Conditions }
import ./steadiness { Window }
import ./thermostat { Thermostat }

test "one tuning holds the film steady, from arctic air to a hot fog" {
  air_celsius = each(-55.0, -40.0, -20.0, 0.0, 20.0, 50.0)
  conditions = Conditions { air_celsius, humidity_percent: each(40.0, 100.0) }
  var rig = Mirror(air_celsius, 1), window = Window()
  var regulator = Regulator(), thermostat = Thermostat()
  for _ in 0..2000 {
    sample = rig.sample(conditions)
    seen = Observation {
      mirror: sample.mirror else panic("the thermometer works"),
      film: observation.film_from(sample.beam, 1_000_000) else panic("the beam is clear"),
    }

    window.observe(seen)
    regulator.observe(seen, :doubtful)
    setpoint = regulator.setpoint(seen.film, :doubtful)
    rig.advance(thermostat.drive_toward(setpoint, seen.mirror), conditions)
  }

  expect window.is_steady()
}

test "a film that's too thick is warmed, and one that's too thin is cooled" {
  label = each(Label.all)
  var regulator = Regulator()
  for _ in 0..200 {
    regulator.observe(Observation { mirror: -8000, film: target_film }, label)
  }

  expect (regulator.balance_point(label) + 8000).abs() <= 1
  expect regulator.setpoint(target_film, label) == regulator.balance_point(label)
  expect regulator.setpoint(target_film * 11 / 10, label) > -7900
  expect regulator.setpoint(target_film * 9 / 10, label) < -8100
}

test "the balance is good to 0.4% of the vapor, or to the beam's noise in dry air" {
  // These many thousandths of a degree are just within that, and just beyond it.
  (mirror, within, beyond) = each((-20_000, 39, 43), (-58_000, 60, 70))
  direction = each(-1, 1)
  var regulator = Regulator()
  for _ in 0..100 {
    regulator.observe(Observation { mirror, film: target_film }, :frost)
  }

  expect regulator.is_in_balance(mirror + direction * within, :frost)
  expect not regulator.is_in_balance(mirror + direction * beyond, :frost)
}
