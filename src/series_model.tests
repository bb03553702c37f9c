// A slow model of the series, written from README.md's account of it. It keeps every second, works
// in floats, and shares only the run and the vapor tables with the real code.
import ./firmware/device { Temperature }
import ./firmware/vapor
import ./station { BakeInterval, Second }
import ./weather

pub fn rows(
  text: Str,
  seed: u64,
  length: Int,
  cover: Int,
  bake_every: BakeInterval?,
) -> List<Text> {
  var periods = Map<Int, List<Second>>()
  _ = station.run(weather.parse(text), seed, bake_every, (second, _) => {
    periods.get_or_insert(second.time / length * length, []).push(second)
  })

  periods.map((start, seconds) => row(start, seconds, length, cover))
}

fn row(start: Int, seconds: [Second], length: Int, cover: Int) -> Text {
  good = seconds.filter(second => column(second) is "dew" | "frost")
  is_ok = F64(good.size) >= F64(cover * length) / 100.0

  var flag = "partial", most = length - seconds.size
  for name in ["fault", "cleaning", "doubtful", "settling"] {
    if count(seconds, name) > most {
      flag = name
      most = count(seconds, name)
    }
  }

  var cells: List<Text> = [
    "{start / 3600}:{(start % 3600 / 60).zero_pad(2)}:{(start % 60).zero_pad(2)}",
    fixed(F64(seconds.sum(second => second.sample.air)) / F64(10 * seconds.size), 2),
  ]

  cells += if is_ok { humidity(good) + ["ok"] } else { ["", "", "", "", "", flag] }
  for name in ["dew", "frost", "doubtful", "settling", "cleaning", "fault"] {
    cells.push("{count(seconds, name)}")
  }

  cells.join(",")
}

fn column(second: Second) -> Str {
  match second.output.status {
    :measuring(reading) => reading.label.name
    :settling => "settling"
    :cleaning => "cleaning"
    :fault(_) => "fault"
  }
}

fn count(seconds: [Second], name: Str) -> Int { seconds.count(second => column(second) == name) }

fn humidity(good: [Second]) -> List<Text> {
  var millipascals = 0.0, per_mille = 0.0, over_ice = 0.0
  for second in good {
    :measuring(reading) = second.output.status else panic("a good second has a reading")
    measured = reading.humidity else panic("dew and frost have a humidity")
    millipascals += (F64(measured.pressure) / 1000.0).round()
    per_mille += F64(measured.per_mille)
    over_ice += 1000.0 * F64(measured.pressure) / F64(vapor.over_ice(second.sample.air))
  }

  size = F64(good.size)
  mean = (millipascals / size).round()
  [
    fixed(mean, 3),
    fixed(balance(mean * 1000.0, vapor.over_water) / 10.0, 2),
    if mean < 611_200.0 { fixed(balance(mean * 1000.0, vapor.over_ice) / 10.0, 2) } else { "" },
    fixed(per_mille / size, 1),
    if good.all(second => second.sample.air < 0) { fixed(over_ice / size, 1) } else { "" },
  ]
}

// Walks up the curve, which is straight for each quarter of a degree.
fn balance(micropascals: F64, curve: fn(Temperature) -> vapor.Pressure) -> F64 {
  var at = -100_000
  while F64(curve(at + 250)) <= micropascals { at += 250 }
  F64(at) + 250.0 * (micropascals - F64(curve(at))) / F64(curve(at + 250) - curve(at))
}

// Prints a number of units of the last place. Adding zero drops the sign of a negative zero.
fn fixed(units: F64, places: Int) -> Text {
  (units.round() / F64(10.pow(places)) + 0.0).to_fixed(places)
}
