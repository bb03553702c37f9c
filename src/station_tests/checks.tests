// The tests in this folder run the whole instrument, and compare what it publishes with what was
// really there. These are the checks that they share.
import /src/firmware/status { Humidity }
import /src/made_up_weather { pascals_per_percent }
import /src/mirror
import /src/station { BakeInterval, run }
import /src/tally { Tally }
import /src/weather

// The accuracy is 1% for the control loops, plus 0.05 Pa for dirt that gathers like film.
pub fn allowed_error(pascals: F64) -> F64 { 0.01 * pascals + 0.05 }

fn is_accurate_pressure(humidity: Humidity, pascals: F64) -> Bool {
  (F64(humidity.pressure) / 1e6 - pascals).abs() < allowed_error(pascals)
}

// The percent has the same accuracy, and is then rounded to a tenth.
fn is_accurate_percent(humidity: Humidity, percent: F64, air_celsius: F64) -> Bool {
  per_percent = pascals_per_percent(air_celsius)
  (F64(humidity.per_mille) / 10.0 - percent).abs()
    < allowed_error(percent * per_percent) / per_percent + 0.05
}

test "in dry air, the percent is held to the same accuracy as the pressure" {
  // At 0 degrees, 6.112 Pa is 1.0%.
  for per_mille in 9..=11 {
    humidity = Humidity { pressure: 6_112_000, per_mille }
    expect is_accurate_percent(humidity, 1.0, 0.0) == (per_mille == 10)
  }
}

// The weather changes evenly, so it also took every value between those of two seconds.
fn nearest_passed_through(values: Deque<F64>, wanted: F64) -> F64 {
  var lowest = values[0], highest = values[0]
  for value in values {
    lowest = min(lowest, value)
    highest = max(highest, value)
  }

  wanted.clamp(lowest, highest)
}

// Expects each label to match the real film, and each humidity the real air. A sudden change takes
// a few seconds to show in the film, so `lag_seconds` says how old the humidity may be.
pub fn checked_run(
  text: Str,
  seed: u64 = 1,
  lag_seconds: Int = 0,
  bake_every: BakeInterval? = none,
) -> Tally {
  var recent_pascals = Deque<F64>(), recent_percents = Deque<F64>(), was_cleaning = false
  run(weather.parse(text), seed, bake_every, (second, rig) => {
    recent_pascals.push_back(mirror.vapor_pascals(second.conditions))
    recent_percents.push_back(second.conditions.humidity_percent)
    if recent_pascals.size > lag_seconds + 1 {
      _ = recent_pascals.pop_front()
      _ = recent_percents.pop_front()
    }

    // The dry beam is taken now, so the mirror has to be really dry and clean.
    if was_cleaning and second.output.status is :settling {
      expect rig.film == 0.0 and rig.dirt < 0.001
    }

    was_cleaning = second.output.status is :cleaning
    :measuring(reading) = second.output.status else return
    expect rig.film > 0.0
    if reading.label != :doubtful { expect rig.has_ice() == (reading.label == :frost) }
    if reading.humidity is some(humidity) {
      air = second.conditions.air_celsius
      pascals = nearest_passed_through(recent_pascals, F64(humidity.pressure) / 1e6)
      expect is_accurate_pressure(humidity, pascals)
      expect is_accurate_percent(humidity, pascals / pascals_per_percent(air), air)

      // Old vapor over new air could make a percent that the air never had.
      percent = nearest_passed_through(recent_percents, F64(humidity.per_mille) / 10.0)
      expect is_accurate_percent(humidity, percent, air)
    }
  })
}

// The longest time with no reading, counting only the seconds from `start` on.
pub fn longest_silence(
  text: Str,
  start: Int,
  seed: u64 = 1,
  bake_every: BakeInterval? = none,
) -> Int {
  var silence = 0, longest = 0
  _ = run(weather.parse(text), seed, bake_every, (second, _) => {
    is_silent = second.time >= start and second.output.status is not :measuring(_)
    silence = if is_silent { silence + 1 } else { 0 }
    longest = max(longest, silence)
  })

  longest
}
