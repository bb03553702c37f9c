// A fault comes soon when there's a cause, ends when the cause does, and never comes without one.
import random
import /src/firmware/status { Status }
import /src/made_up_weather {
  fault_free_weather, humidity_for_frost_point, pascals_per_percent, row,
}
import /src/station { run }
import /src/weather
import ./checks { checked_run }

test "each mishap is a fault, and the readings come back after it" {
  mishap = each(weather.Mishap.all)
  totals = checked_run("0:00 15 60 5\n1:00 15 60 5 {mishap}\n2:00 15 60 5\n3:00 15 60 5")
  expect 2900 < totals.fault < 3700 and totals.dew > 6600
}

test "the dirt of a long outage blacks out the beam, and is still baked off" {
  totals = checked_run("0:00 15 60 100 thermometer_dead\n120:00 15 60 100\n121:00 15 60 100")
  expect totals.fault == 120 * 3600 and totals.dew > 3300
}

test "a beam that comes back in a bake's last seconds costs one more bake, and no long fault" {
  totals = checked_run("0:00 10 70 0 beam_blocked\n0:01:27 10 70 0\n0:20 10 70 0")
  expect totals.fault <= 1 and totals.dew > 900
}

// The lengths take in every second of a bake, of the rest after it, and of the bake after that.
test "however long a sensor was out, its fault ends within 5 seconds of its return" {
  mishap = each(weather.Mishap.beam_blocked, :thermometer_dead)
  start = each(3, 200)  // This is during a bake, or while measuring.
  for end in start + 1..start + 800 {
    text = row(0, 10.0, 70.0, 5)
      + row(start, 10.0, 70.0, 5, mishap)
      + row(end, 10.0, 70.0, 5)
      + row(end + 240, 10.0, 70.0, 5)
    var last = Status.settling
    _ = run(weather.parse(text), 1, (second, _) => {
      last = second.output.status
      if second.time > end + 5 { expect last is not :fault(_) }
    })

    expect last is :measuring(_)
  }
}

test "in still weather within reach there's no fault, and a gap is the whole wait for a reading" {
  set_time_limit(120s)
  var rng = random.new(1)
  for _ in 0..300 {
    (air, humidity, dirt) = fault_free_weather(edit rng)
    text = row(0, air, humidity, dirt) + row(4 * 3600 + 1800, air, humidity, dirt)
    var wait = 0, longest_wait = 0
    totals = run(weather.parse(text), rng.next(), (second, _) => {
      status = second.output.status
      if status is :measuring(_) { wait = 0 } else if status is :cleaning or wait > 0 { wait += 1 }
      longest_wait = max(longest_wait, wait)
    })

    expect totals.fault == 0 and totals.gaps == 2 and totals.longest_gap == longest_wait
  }
}

test "air that's too dry for the instrument gives a fault, and no reading" {
  air = each("30 0.1", "-70 0", "-70 47")
  totals = checked_run("0:00 {air} 100\n5:00 {air} 100")
  expect totals.measuring() == 0 and totals.fault > 16_000
}

// The seconds from the end of the first bake to the first `out_of_reach`.
fn delay_of_fault(text: Str, seed: u64 = 1) -> Int {
  var delay = 0, has_come = false
  _ = run(weather.parse(text), seed, (second, _) => {
    if second.output.status is :fault(:out_of_reach) { has_come = true }
    if not has_come and second.output.status is not :cleaning { delay += 1 }
  })

  expect has_come
  delay
}

test "air that's too dry to measure is a fault within 30 minutes of the bake" {
  var rng = random.new(1)
  for _ in 0..300 {
    air = -64.0 + 114.0 * rng.float().powi(2)
    humidity = humidity_for_frost_point(air, -60.5 - 20.0 * rng.float().powi(4))
    dirt = rng.between(0, 100)
    text = row(0, air, humidity, dirt) + row(1900, air, humidity, dirt)
    expect delay_of_fault(text, rng.next()) <= 1800
  }
}

// The firmware holds the film that dims the beam by a third. In the simulation, that's half of the
// 2300 pascal-seconds that would halve it.
const simulated_target_film = 1150.0

// Any second between the end of the first bake and the film's first reaching 90% of its target.
fn second_before_film(text: Str, seed: u64, edit rng: random.Rng) -> Int {
  var seconds = List<Int>(), has_formed = false
  _ = run(weather.parse(text), seed, (second, rig) => {
    if rig.film > 0.9 * simulated_target_film { has_formed = true }
    if not has_formed and second.output.status is :settling { seconds.push(second.time) }
  })

  rng.choice(seconds) else panic("the mirror is dry when a bake ends")
}

test "a cooler that dies before the film has formed is a fault within 30 minutes of the bake" {
  set_time_limit(120s)
  var rng = random.new(1)
  for _ in 0..1000 {
    // In air that's colder than its frost point, ice goes on growing without the cooler.
    point = -60.0 + 58.0 * rng.float().powi(2)
    air = point - 3.0 + 28.0 * rng.float().powi(4)
    (humidity, dirt, seed) = (humidity_for_frost_point(air, point), rng.between(0, 100), rng.next())
    (start, end) = (row(0, air, humidity, dirt), row(1900, air, humidity, dirt))
    death = second_before_film(start + end, seed, edit rng)
    expect delay_of_fault(start + row(death, air, humidity, dirt, :cooler_dead) + end, seed) <= 1800
  }
}

test "a failed freeze and ice that coasts past its target don't delay that fault any longer" {
  // Each restarts the 10 minutes just before they run out.
  air = "-39.8475 72.11978 0"
  expect delay_of_fault("0:00 {air}\n0:00:35 {air} cooler_dead\n0:40 {air}", 6189) <= 1800
}

test "a dead cooler in mild air doesn't pass for a slow film, though it's near its setpoint" {
  air = "-12.7124 86.83211 5"
  expect delay_of_fault("0:00 {air}\n0:00:35 {air} cooler_dead\n0:40 {air}", 4460) < 11 * 60
}

// The rates put the failed freeze, and the film's passing its target, at every time that matters.
test "a cooler that dies with the first ice is a fault in 30 minutes, however fast that ice grows" {
  set_time_limit(120s)
  (air, death) = each((-39.8, 35), (-38.5, 34), (-26.0, 31))
  for millipascals in 300..1500 by 5 {
    humidity =
      humidity_for_frost_point(air, air) + F64(millipascals) / 1000.0 / pascals_per_percent(air)
    text = row(0, air, humidity, 5)
      + row(death, air, humidity, 5, :cooler_dead)
      + row(2000, air, humidity, 5)
    expect delay_of_fault(text) <= 1800
  }
}
