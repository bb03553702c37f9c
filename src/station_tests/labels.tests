// When a film is frozen, and whether it's then read as dew, frost or doubtful.
import random
import /src/firmware/phase { Label }
import /src/made_up_weather { humidity_for_frost_point, row }
import /src/station { run }
import /src/weather
import ./checks { checked_run }

test "a doubtful film is frozen after each bake, and then read as frost" {
  air = each("0 85", "-5 100", "-20 60", "-40 70", "15 20")
  totals = checked_run("0:00 {air} 100\n9:00 {air} 100")
  expect totals.frost == totals.measuring() and totals.fault == 0
  expect totals.gaps == 3 and totals.longest_gap < 300 and totals.frost > 31_500
}

test "a film that's too near zero to freeze stays doubtful" {
  totals = checked_run("0:00 0 97 0\n2:00 0 97 0")
  expect totals.doubtful == totals.measuring() and totals.doubtful > 7000
}

test "if the cooler can't get cold enough to be sure, the film stays doubtful" {
  totals = checked_run("0:00 30 8 0\n2:00 30 8 0")
  expect totals.doubtful == totals.measuring() and totals.doubtful > 6000
}

test "a failed freeze is tried again, before the next bake" {
  expect checked_run("0:00 26 10 0\n0:10 26 10 0\n0:20 20 14 0\n1:00 20 14 0").frost > 1400
}

test "through a freeze and a thaw, doubt always comes between dew and frost" {
  text = "0:00 5 90 5\n3:00 -8 90 5\n6:00 5 90 5"
  _ = checked_run(text)

  var labels = List<Label>()
  _ = run(weather.parse(text), 1, (second, _) => {
    if second.output.status is :measuring(reading) and labels.last() != reading.label {
      labels.push(reading.label)
    }
  })

  expect labels == [:dew, :doubtful, :frost, :doubtful, :dew]
}

test "however often the ice is lost, a film that's easy to freeze is never published as doubtful" {
  set_time_limit(120s)
  var rng = random.new(1)
  for _ in 0..300 {
    var point = -2.0 - 10.0 * rng.float(), text = "", time = 0
    (air, dirt) = (point + 5.0 + 10.0 * rng.float(), rng.between(0, 100))
    for _ in 0..3 {
      humidity = humidity_for_frost_point(air, point)
      text += row(time, air, humidity, dirt)
      time += rng.between(300, 2000)

      // A cooler that dies below zero lets the ice evaporate, and so does sudden dry air.
      is_outage = air < -1.0 and rng.chance(0.5)
      text += row(time, air, humidity, dirt, if is_outage { :cooler_dead } else { none })
      time += rng.between(1, if is_outage { 900 } else { 10 })
      if not is_outage { point -= 8.0 * rng.float() }
    }

    humidity = humidity_for_frost_point(air, point)
    text += row(time, air, humidity, dirt) + row(time + 600, air, humidity, dirt)
    totals = checked_run(text, rng.next(), lag_seconds: 10)
    expect totals.doubtful == 0 and totals.frost > 0
  }
}
