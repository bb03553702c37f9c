// These run the whole instrument, and compare what it publishes with what was really there.
import ./firmware/phase { Label }
import ./firmware/status { Reading }

// A label matches the real film, and a vapor pressure is within 1% of the air's.
fn expect_true(reading: Reading, conditions: Conditions, rig: Mirror) {
  expect rig.film > 0.0
  if reading.label != :doubtful { expect rig.has_ice() == (reading.label == :frost) }
  if reading.humidity is some(humidity) {
    expect (F64(humidity.pressure) / 1e6 / mirror.vapor_pascals(conditions) - 1.0).abs() < 0.01
    expect (F64(humidity.per_mille) / 10.0 - conditions.humidity_percent).abs() < 1.0
  }
}

fn checked_run(text: Str, seed: u64 = 1) -> Tally {
  run(weather.parse(text), seed, (second, rig) => {
    if second.output.status is :measuring(reading) { expect_true(reading, second.conditions, rig) }
  })
}

test "a mild day gives dew, and even the worst dirt costs only short gaps" {
  dirt = each(0, 100)
  totals = checked_run("0:00 8 90 {dirt}\n12:00 25 40 {dirt}\n24:00 10 100 {dirt}")
  expect totals.dew > 85_000 and totals.dew == totals.measuring() and totals.fault == 0
  expect totals.gaps == 6 and totals.longest_gap < 240
}

test "each mishap is a fault, and the readings come back after it" {
  mishap = each(weather.Mishap.all)
  totals = checked_run("0:00 15 60 5\n1:00 15 60 5 {mishap}\n2:00 15 60 5\n3:00 15 60 5")
  expect 2900 < totals.fault < 3700 and totals.dew > 6600
}

test "the dirt of a long outage blacks out the beam, and is still baked off" {
  totals = checked_run("0:00 15 60 100 thermometer_dead\n120:00 15 60 100\n121:00 15 60 100")
  expect totals.fault == 120 * 3600 and totals.dew > 3300
}

test "air that's too dry for the cooler gives a fault, and no reading" {
  air = each("30 0.1", "-70 0")
  totals = checked_run("0:00 {air} 100\n5:00 {air} 100")
  expect totals.measuring() == 0 and totals.fault > 16_000
}

test "a doubtful film is frozen after each bake, and then read as frost" {
  air = each("0 85", "-5 100", "-20 60", "-40 70", "15 20")
  totals = checked_run("0:00 {air} 100\n9:00 {air} 100")
  expect totals.frost == totals.measuring() and totals.fault == 0
  expect totals.gaps == 3 and totals.longest_gap < 300 and totals.frost > 31_500
}

test "a film that's too near zero to freeze stays doubtful" {
  totals = checked_run("0:00 0 97 0\n2:00 0 97 0")
  expect totals.doubtful == totals.measuring() and totals.doubtful > 7000
}

test "if the cooler can't get cold enough to be sure, the film stays doubtful" {
  totals = checked_run("0:00 30 8 0\n2:00 30 8 0")
  expect totals.doubtful == totals.measuring() and totals.doubtful > 6000
}

test "a failed freeze is tried again, before the next bake" {
  expect checked_run("0:00 26 10 0\n0:10 26 10 0\n0:20 20 14 0\n1:00 20 14 0").frost > 1400
}

test "through a freeze and a thaw, doubt always comes between dew and frost" {
  var labels = List<Label>()
  history = weather.parse("0:00 5 90 5\n3:00 -8 90 5\n6:00 5 90 5")
  _ = run(history, 1, (second, rig) => {
    if second.output.status is :measuring(reading) {
      expect_true(reading, second.conditions, rig)
      if labels.last() != reading.label { labels.push(reading.label) }
    }
  })

  expect labels == [:dew, :doubtful, :frost, :doubtful, :dew]
}

test "a dew point that moves over 6 degrees an hour is never steady" {
  totals = checked_run("0:00 5 90 5\n1:30 -8 90 5")
  expect totals.measuring() == 0 and totals.fault == 0
}
