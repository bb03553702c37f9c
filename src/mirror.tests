// The dew point is -12.8 degrees, and the frost point is -11.4.
const cold = Conditions { air_celsius: -10.0, humidity_percent: 80.0 }

fn Mirror.run(edit self, seconds: Int, drive: Drive, conditions: Conditions = cold) {
  for _ in 0..seconds { @advance(drive, conditions) }
}

// The drive that holds the mirror 2 degrees below the air.
const slight_cooling = -full_drive * 2 / 65

test "cooling forms a film that dims the beam, and freezes it" {
  var mirror = Mirror(-10.0, 1)
  mirror.run(60, 0)
  expect mirror.film == 0.0 and mirror.sample(cold).beam >= 1_000_000
  mirror.run(200, -full_drive)
  expect (mirror.celsius + 75.0).abs() < 0.01
  expect mirror.has_ice() and mirror.sample(cold).beam < 100_000
}

test "between the dew point and the frost point, ice grows while water dries" {
  var water = Mirror { ..Mirror(-12.0, 1), film: 1000.0 }
  var ice = Mirror { ..water, seconds_to_melt: melting_seconds }
  water.run(30, slight_cooling)
  ice.run(30, slight_cooling)
  expect water.film < 700.0 and not water.has_ice()
  expect ice.film > 1300.0
}

test "ice takes time to melt" {
  fog = Conditions { air_celsius: 1.0, humidity_percent: 100.0 }
  var mirror = Mirror { ..Mirror(1.0, 1), film: 1000.0, seconds_to_melt: melting_seconds }
  mirror.run(19, 0, fog)
  expect mirror.has_ice()
  mirror.run(1, 0, fog)
  expect not mirror.has_ice() and mirror.film > 0.0
}

test "dirt dims the beam until it's baked off" {
  sooty = Conditions { ..cold, dirt_percent_per_day: 24.0 }
  var mirror = Mirror(-10.0, 1)
  mirror.run(3600, 0, sooty)
  expect 989_000 < mirror.sample(sooty).beam < 991_000
  mirror.run(90, full_drive * 6 / 10, sooty)
  expect mirror.sample(sooty).beam > 999_900
}

test "each mishap breaks just its own part" {
  mishap = each(weather.Mishap.all)
  broken = Conditions { ..cold, mishap }
  var mirror = Mirror(-10.0, 1)
  mirror.run(5, full_drive, broken)
  sample = mirror.sample(broken)
  expect (sample.beam < 100) == (mishap == :beam_blocked)
  expect (mirror.celsius == -10.0) == (mishap == :cooler_dead)
  expect (sample.mirror is none) == (mishap == :thermometer_dead)
}
