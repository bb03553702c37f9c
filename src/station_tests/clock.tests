// With `--bake-every`, bakes keep to the clock, and do the readings no harm.
import random
import /src/firmware/status { Status }
import /src/made_up_weather {
  drawn_mishap, fault_free_weather, humidity_for_frost_point, measurable_air, row,
}
import /src/station { BakeInterval, run }
import /src/weather
import ./checks { checked_run }

// The second in which each bake begins.
fn bake_starts(text: Str, interval: BakeInterval, seed: u64 = 1) -> List<Int> {
  var starts = List<Int>(), was_cleaning = false
  _ = run(weather.parse(text), seed, interval, (second, _) => {
    is_cleaning = second.output.status is :cleaning
    if is_cleaning and not was_cleaning { starts.push(second.time) }
    was_cleaning = is_cleaning
  })

  starts
}

fn bake_minutes(text: Str, interval: BakeInterval) -> List<Int> {
  bake_starts(text, interval).map(time => time / 60)
}

// The clock's times at which no bake began.
fn times_missed(text: Str, interval: BakeInterval, seed: u64 = 1) -> List<Int> {
  (history, starts) = (weather.parse(text), bake_starts(text, interval, seed))
  first = history.rows[0].time
  var missed = List<Int>()
  for time in first..first + history.seconds() {
    if time % interval == 0 and not starts.has(time) { missed.push(time) }
  }

  missed
}

test "times over four hours apart leave the four-hour bake in between, so dirt spoils no reading" {
  text = "0:00 -40 70 100\n25:00 -40 70 100"
  expect bake_minutes(text, 43_200) == [0, 240, 481, 720, 960, 1201, 1440]
  expect checked_run(text, bake_every: 86_400).frost > 88_000
}

test "after a time was passed over, the four-hour bake comes an hour before the next" {
  text = "3:50 -12 80 5\n12:30 -12 80 5"
  expect bake_minutes(text, 14_400) == [230, 420, 480, 720]
}

test "a film that won't thin is still baked off early, which doesn't move the later times" {
  text = "0:00 0 90 5\n0:01 0 90 5\n0:02 0 97.4 5\n6:30 0 97.4 5"
  expect bake_minutes(text, 10_800) == [0, 30, 180, 360]
}

test "the clock is kept up to the latest time that the weather can have" {
  text = "999998:20 10 70 0\n999999:59:59 10 70 0"
  expect bake_minutes(text, 3600) == [999_998 * 60 + 20, 999_999 * 60]
}

test "one time that's passed over doesn't lose the clock for days" {
  set_time_limit(120s)
  outage = "0:00 10 80 5\n7:35 10 80 5 beam_blocked\n7:40 10 80 5\n400:00 10 80 5"
  expect times_missed(outage, 14_400) == [8 * 3600]
  for interval in [28_800, 43_200, 86_400] {
    expect times_missed("23:31 -12 80 5\n300:00 -12 80 5", interval) == [24 * 3600]
  }
}

// With sound hardware and still air, only the run's first bake has any excuse.
test "wherever the four-hour bakes fall, they never cause a time to be passed over" {
  set_time_limit(120s)
  interval = each(14_400, 17_280, 21_600, 28_800, 43_200, 86_400)
  var rng = random.new(u64(interval))
  for _ in 0..40 {
    // Air at 30 degrees has a freeze that's given up every half hour, which can hold a bake back.
    (air, humidity) = if rng.chance(0.3) { (30.0, 10.0) } else { measurable_air(edit rng) }

    // This puts a four-hour bake in the two hours before the time, or just after it.
    time = 2 * 86_400
    start = time - interval / 14_400 * 14_400 - rng.between(-300, 7200)
    text = row(start, air, humidity, 100) + row(time + 1, air, humidity, 100)
    expect times_missed(text, interval, rng.next()).all(missed => missed < start + 1890)
  }
}

test "the most frequent bakes cause no fault in still weather within reach" {
  set_time_limit(120s)
  var rng = random.new(1)
  for _ in 0..200 {
    (air, humidity, dirt) = fault_free_weather(edit rng)
    text = row(rng.below(3600), air, humidity, dirt) + row(3 * 3600, air, humidity, dirt)
    expect run(weather.parse(text), rng.next(), 3600, (_, _) => {}).fault == 0
  }
}

test "a bake that's called just as air that's too dry was to be a fault only puts that fault off" {
  humidity = humidity_for_frost_point(-60.0, -60.5)
  var bakes_in_place_of_the_fault = 0
  for start in 1760..1790 {
    var first_fault: Int? = none
    text = row(start, -60.0, humidity, 0) + row(5700, -60.0, humidity, 0)
    _ = run(weather.parse(text), 1, 3600, (second, _) => {
      if first_fault is none and second.output.status is :fault(_) { first_fault = second.time }
    })

    time = first_fault else panic("there's a fault")
    if time > 3700 { bakes_in_place_of_the_fault += 1 }
  }

  expect bakes_in_place_of_the_fault == 1
}

// Half a day or so of drawn weather and mishaps, which starts at any second of the first 200 days.
fn eventful_weather(edit rng: random.Rng) -> Text {
  var text = "", time = rng.below(200 * 86_400)
  for _ in 0..5 {
    var (air, humidity) = measurable_air(edit rng)
    if rng.chance(0.15) { humidity = 0.0 }
    mishap = drawn_mishap(edit rng, 0.3)
    dirt = rng.between(0, 100)
    text += row(time, air, humidity, dirt, mishap)
    time += rng.between(1, 4 * 3600)
    text += row(time, air, humidity, dirt, mishap)
    time += rng.between(1, 600)
  }

  text
}

fn is_resting(status: Status) -> Bool {
  status is :fault(:no_thermometer | :dark_beam | :bake_failed)
}

// This follows README.md's rules for the clock, and goes only by what the log would show.
test "whatever the weather, a bake begins at each of the clock's times that isn't passed over" {
  set_time_limit(120s)
  var rng = random.new(1), seen = Set<Text>()
  for _ in 0..100 {
    interval = rng.choice([3600, 3600, 4320, 10_800, 14_400, 21_600]) else panic("there are six")
    (text, seed) = (eventful_weather(edit rng), rng.next())
    _ = checked_run(text, seed, lag_seconds: 10, bake_every: interval)

    var before = Status.cleaning, finished = 0, silence = 0
    _ = run(weather.parse(text), seed, interval, (second, _) => {
      now = second.output.status
      if before is :cleaning and now is :settling { finished = second.time }
      (age, is_time) = (second.time - finished, second.time % interval == 0)
      if now is :measuring(_) { expect age < 4 * 3600 }

      // How long before the clock's next time the four-hour bake would be due.
      to_go = interval - second.time % interval
      lead = second.time + to_go - (finished + 4 * 3600)

      if before is :cleaning or is_resting(before) or is_resting(now) {
        if is_time {
          seen.add(if before is :cleaning { "baking" } else { "resting" })
        }
      } else if age < 1800 {
        expect now is not :cleaning
        if is_time { seen.add("too soon") }
      } else if is_time {
        expect now is :cleaning
        seen.add(match before {
          :measuring(_) => "measuring"
          :settling => "settling"
          else => "out of reach"
        })
      } else if to_go == 3600 and 0 < lead < 3600 {
        expect now is :cleaning
        seen.add("moved")
      } else if now is :cleaning {
        // Only four hours, or a film that has kept the readings away for 30 minutes, excuse this.
        expect age >= 4 * 3600 or silence >= 1800
      }

      silence = if now is :measuring(_) { 0 } else { silence + 1 }
      before = now
    })
  }

  expect seen.size == 7
}
