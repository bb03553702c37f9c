// Still weather soon gives a reading, whatever came before.
import random
import /src/made_up_weather { drawn_mishap, humidity_for_frost_point, measurable_air, row }
import /src/station { BakeInterval }
import ./checks { checked_run, longest_silence }

test "ice that can hardly be thinned without melting doesn't hold up the readings for hours" {
  // The frost point rises to -0.32 degrees just after a forced freeze.
  text = "0:00 0 90 5\n0:01 0 90 5\n0:02 0 97.4 5\n4:00 0 97.4 5"
  expect longest_silence(text, 0) < 35 * 60
}

test "nor does the ice that grew under a dead cooler, in air too dry to take it back" {
  text = "0:00 -45 100 5\n0:10 -45 100 5 cooler_dead\n2:00 -45 100 5\n2:30 -50 60 5\n4:00 -50 60 5"
  expect longest_silence(text, 2 * 3600) < 35 * 60
}

test "the thickest ice that a freeze can leave is given time to thin" {
  // The air is as warm, and the dew point as near zero, as a freeze allows.
  totals = checked_run("0:00 24.4 18.633 0\n1:00 24.4 18.633 0")
  expect totals.gaps == 1 and 1200 < totals.longest_gap < 1500 and totals.frost > 2100
}

test "ice that grew under a dead cooler, and is frozen again on its return, has time to thin" {
  totals = checked_run("0:00 -15 93 20\n0:10 -15 93 20 cooler_dead\n1:50 -15 93 20\n2:30 -15 93 20")
  expect totals.gaps == 1 and totals.frost > 2000
}

test "thick ice with a frost point just below zero isn't frozen and melted for ever" {
  // The ice has to be let go, and it then dries so fast that it seems cold enough to freeze again.
  text = "0:00 1.4 90 93\n0:50:20 -40 19 93 cooler_dead\n0:50:32 11.3 45 93\n"
    + "0:51:35 8.4 54.4 93\n3:00 8.4 54.4 93"
  expect longest_silence(text, 50 * 60) < 35 * 60
}

test "thick ice on a dirty mirror, just below freezing, gives a reading within the hour" {
  outage = "0:00 -5 100 100\n2:00 -5 100 100 cooler_dead\n2:30 0 97.8 100\n5:00 0 97.8 100"
  thaw = "0:00 -30 80 100\n2:30 -30 80 100\n2:32 20 25.7 100\n5:00 20 25.7 100"
  (text, still_from) = each((outage, 150 * 60), (thaw, 152 * 60))
  expect longest_silence(text, still_from) < 3600
  _ = checked_run(text, lag_seconds: 10)
}

test "an hour of still weather gives a reading, even if the clock calls just as one was coming" {
  set_time_limit(120s)

  // The mild air's film takes half an hour to go, and the next is the slowest to form.
  (air, humidity) = (-48.0, humidity_for_frost_point(-48.0, -59.0))
  var longest = 0
  for start in 1500..1800 by 5 {
    text = row(start, 3.0, 78.0, 38)
      + row(start + 76, 3.0, 65.0, 38, :cooler_dead)
      + row(start + 84, air, humidity, 38)
      + row(3 * 3600, air, humidity, 38)
    longest = max(longest, longest_silence(text, start + 84, 1, 3600))
  }

  expect 3000 < longest < 3600
}

test "whatever came before, an hour of still weather and sound hardware gives a reading" {
  set_time_limit(120s)
  var rng = random.new(1)
  for _ in 0..500 {
    var text = "", time = 0
    dirt = rng.between(0, 100)
    for _ in 0..3 {
      (air, humidity) = measurable_air(edit rng)
      mishap = drawn_mishap(edit rng, 0.3)
      text += row(time, air, humidity, dirt, mishap)
      time += rng.between(1, rng.choice([10, 100, 3600]) else panic("there are three"))
    }

    (air, humidity) = measurable_air(edit rng)
    text += row(time, air, humidity, dirt) + row(time + 2 * 3600, air, humidity, dirt)
    expect longest_silence(text, time, rng.next()) < 3600
  }
}

// Any interval that the option takes, or none if the day doesn't divide that way.
fn drawn_interval(edit rng: random.Rng) -> BakeInterval? {
  BakeInterval.of(86_400 / rng.between(1, 24))
}

// Dirt misleads the regulator most when it has gathered for hours and the film is thick, and near
// freezing a small error decides between melting and freezing.
test "with hours of dirt, any film and any clock, an hour of still weather gives a reading" {
  set_time_limit(120s)
  var rng = random.new(1)
  for _ in 0..1500 {
    var text = "", time = rng.below(86_400)
    dirt = min(rng.between(0, 200), 100)
    for length in [rng.between(3600, 4 * 3600), rng.between(1, 600)] {
      (air, humidity) = measurable_air(edit rng)
      mishap = drawn_mishap(edit rng, 0.3)
      text += row(time, air, humidity, dirt, mishap)
      time += length
      text += row(time, air, humidity, dirt, mishap)
      time += rng.between(1, 120)
    }

    point = match rng.below(4) {
      0 => -58.0 + 83.0 * rng.float().powi(3)
      1 => -1.5 + 2.0 * rng.float()
      else => -0.4 + 0.3 * rng.float()
    }

    air = point + 25.0 * rng.float()
    humidity = humidity_for_frost_point(air, point)
    text += row(time, air, humidity, dirt) + row(time + 2 * 3600, air, humidity, dirt)
    expect longest_silence(text, time, rng.next(), drawn_interval(edit rng)) < 3600
  }
}
