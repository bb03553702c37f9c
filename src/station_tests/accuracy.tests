// Each reading is true, however the weather moves.
import random
import /src/made_up_weather { drawn_mishap, row }
import /src/mirror
import /src/station { run }
import /src/weather
import ./checks { allowed_error, checked_run }

test "a mild day gives dew, and even the worst dirt costs only short gaps" {
  dirt = each(0, 100)
  totals = checked_run("0:00 8 90 {dirt}\n12:00 25 40 {dirt}\n24:00 10 100 {dirt}")
  expect totals.dew > 85_000 and totals.dew == totals.measuring() and totals.fault == 0
  expect totals.gaps == 6 and totals.longest_gap < 240
}

test "a dew point that moves over 6 degrees an hour is never steady" {
  totals = checked_run("0:00 5 90 5\n1:30 -8 90 5")
  expect totals.measuring() == 0 and totals.fault == 0
}

test "when the air suddenly dries, the readings stop within seconds" {
  text = "0:00 0 0 0\n0:01 0 5 0\n0:03 0 5 0\n0:04 0 0 0\n0:05 0 0 0"
  expect checked_run(text, 0, lag_seconds: 5).frost > 0
}

test "air that jumps 40 degrees in a second isn't mixed with the vapor from before" {
  // This once published 926%, though the humidity is 50% throughout.
  text = "0:00 20 50 0\n0:05 20 50 0\n0:05:01 -20 50 0\n0:15 -20 50 0"
  totals = checked_run(text)
  expect totals.dew > 100 and totals.frost > 100
}

test "air that cools as it suddenly dries gives no percent that it never had" {
  text = "0:00 0 0 0\n0:00:02 0 0 0\n1:37:02 1 2 0\n1:37:04 0 0 0\n1:37:05 0 0 0"
  _ = checked_run(text, 0, lag_seconds: 10)
}

test "each reading is true as the air starts to warm or cool, at any rate" {
  air = each(-50.0, -25.0, -5.0, 20.0)
  degrees_a_second = each(0.002, 0.005, 0.01, 0.02, 0.05, 0.2) * each(-1.0, 1.0)
  text = row(0, air, 100.0, 100)
    + row(1500, air, 100.0, 100)
    + row(1560, air + 60.0 * degrees_a_second, 100.0, 100)
  totals = checked_run(text, lag_seconds: 10)
  expect totals.dew + totals.frost > 0
}

test "a film that coasts past its target under a dead cooler gives no reading" {
  text = "0:00 -54 72 0\n0:05 -52 79 0 cooler_dead\n0:08 -45 75 0 cooler_dead\n0:18 -44 1 0"
  expect checked_run(text, 0).measuring() == 0
}

test "readings stop as soon as a dying cooler lets the mirror drift" {
  text = "0:00 0 0 0\n0:01 -29 0 0\n1:05 -44 56 5 cooler_dead\n1:32 -10 0 0"
  _ = run(weather.parse(text), 0, (second, _) => {
    if second.time >= 3900 {
      expect (second.output.status is :measuring(_)) == (second.time == 3900)
    }
  })
}

test "a puff, cooling air and a dying cooler don't add up to a percent beyond the accuracy" {
  text = "0:00 -13.647 30.465 0\n0:08:37 -20.468 73.682 0\n0:08:38 -19.267 69.469 100\n"
    + "0:08:39 -20.681 75.615 100\n0:08:51 -20.801 75.617 100 cooler_dead\n0:13:25 -23.677 0 100"
  _ = checked_run(text, lag_seconds: 10)
}

data Spell { length: Length, air: Air, humidity: Percent, dirt: Percent, mishap: weather.Mishap? }
type Length = minutes(Count) | seconds(Count)
type Count = Int where 1 <= it <= 300
type Air = Int where -70 <= it <= 50
type Percent = Int where 0 <= it <= 100

test "whatever the weather, each reading is true" (spells: [Spell; 5], seed: u64) {
  var text = "", time = 0
  for spell in spells {
    text += row(time, F64(spell.air), F64(spell.humidity), spell.dirt, spell.mishap)
    time += match spell.length {
      :minutes(count) => count * 60
      :seconds(count) => count
    }
  }

  _ = checked_run(text, seed, lag_seconds: 10)
}

// Generated weather seldom lingers near zero, where the film's state is hardest to know.
test "each reading is true through a dirty month of weather that wanders around freezing" {
  set_time_limit(120s)
  var rng = random.new(each(u64(1), 2, 3)), text = "", minute = 0
  while minute < 30 * 24 * 60 {
    mishap = drawn_mishap(edit rng, 0.05)
    text += row(minute * 60, rng.float() * 7.0 - 3.5, F64(rng.between(85, 100)), 100, mishap)
    minute += rng.between(1, 120)
  }

  totals = checked_run(text, rng.next(), lag_seconds: 10)
  expect min(totals.dew, min(totals.frost, totals.doubtful)) > totals.seconds() / 10
}

// A step up or down, which is as likely to be a thousandth of `largest` as a tenth of it.
fn jolt(edit rng: random.Rng, largest: F64) -> F64 {
  largest * (rng.float() * 2.0 - 1.0) * (-9.0 * rng.float()).exp()
}

// Calm spells, each of which ends in a gust of rows that are a second to a minute apart.
fn gusty_weather(edit rng: random.Rng) -> Text {
  var air = rng.float() * 120.0 - 70.0, humidity = 100.0 * rng.float().powi(2), text = "", time = 0
  dirt = rng.between(0, 100)
  for _ in 0..4 {
    text += row(time, air, humidity, dirt)
    time += rng.between(200, 600)
    for _ in 0..rng.between(1, 4) {
      mishap = drawn_mishap(edit rng, 0.1)
      text += row(time, air, humidity, dirt, mishap)
      time += rng.between(1, if rng.chance(0.5) { 3 } else { 60 })
      air = (air + jolt(edit rng, 60.0)).clamp(-70.0, 50.0)
      humidity = (humidity * jolt(edit rng, 4.0).exp()).clamp(0.0, 100.0)
    }
  }

  text + row(time, air, humidity, dirt)
}

// Weather that's drawn row by row is seldom calm enough to have readings when a gust arrives.
test "each reading is true when a gust interrupts the readings" (seed: u64) {
  var rng = random.new(seed)
  _ = checked_run(gusty_weather(edit rng), seed, lag_seconds: 10)
}

test "each reading is true through 500 gusty histories, which have plenty of them" {
  set_time_limit(120s)
  var rng = random.new(1), humidities = 0, seconds = 0
  for _ in 0..500 {
    totals = checked_run(gusty_weather(edit rng), rng.next(), lag_seconds: 10)
    humidities += totals.dew + totals.frost
    seconds += totals.seconds()
  }

  expect humidities > seconds / 3
}

// Three upsets within seconds, each small enough to pass for steady: a puff of vapor, air that
// cools as fast as calm air may, and a cooler that dies with little work to do. Each knob is from 0
// to 1. The percent stays the same from second 302 on.
fn upset_weather(air: F64, frost_percent: F64, knobs: [F64; 4]) -> Text {
  before = frost_percent * (1.0 - 0.1 * knobs[0])
  (puff, after) = (before * (1.0 + 0.08 * knobs[1]), before * (1.0 + 0.01 * knobs[2]))
  cooling = 8 + (8.0 * knobs[3]).to_int_clamped(0, 8)
  row(0, air, before, 100)
    + row(300, air, before, 100)
    + row(301, air, puff, 100)
    + row(302, air, after, 100)
    + row(302 + cooling, air - 0.01 * F64(cooling), after, 100, :cooler_dead)
    + row(312 + cooling, air - 0.01 * F64(cooling + 10), after, 100)
}

// The unrounded percent's largest error from second `start` on, as a share of what's allowed.
fn worst_error(text: Str, start: Int) -> F64 {
  var worst = 0.0
  _ = run(weather.parse(text), 1, (second, _) => {
    :measuring(reading) = second.output.status else return
    if second.time >= start and reading.humidity is some(humidity) {
      pascals = mirror.vapor_pascals(second.conditions)
      worst = max(worst, (F64(humidity.pressure) / 1e6 - pascals).abs() / allowed_error(pascals))
    }
  })

  worst
}

// Drawn weather hardly ever lines its upsets up, so this keeps turning the knobs toward the worst.
test "the percent is accurate in the worst weather that a search can find" {
  set_time_limit(120s)

  // Ice is in balance with the air at about these humidities.
  (air, frost_percent) = each((-10.0, 90.0), (-25.0, 78.0), (-40.0, 68.0), (-45.0, 65.0))
  var rng = random.new(1)
  for _ in 0..4 {
    var knobs = [0.0; 4], worst = 0.0
    for _ in 0..500 {
      var tried = copy knobs
      for edit knob in tried { knob = (knob + jolt(edit rng, 1.0)).clamp(0.0, 1.0) }
      found = worst_error(upset_weather(air, frost_percent, tried), 312)
      if found >= worst { (knobs, worst) = (tried, found) }
    }

    expect 0.0 < worst < 1.0
  }
}
