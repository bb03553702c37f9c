// Writes and draws the weather for tests that run the whole instrument.
import random
import ./mirror
import ./weather { Conditions, Mishap }

pub fn row(time: Int, air: F64, humidity: F64, dirt: Int, mishap: Mishap? = none) -> Text {
  "{time / 3600}:{(time / 60 % 60).zero_pad(2)}:{(time % 60).zero_pad(2)} "
    + "{air} {humidity} {dirt} {mishap?.name else ""}\n"
}

pub fn pascals_per_percent(air_celsius: F64) -> F64 {
  mirror.vapor_pascals(Conditions { air_celsius, humidity_percent: 1.0 })
}

// The humidity that's in balance with water at this point, even below zero.
fn humidity_for_dew_point(air: F64, point: F64) -> F64 {
  100.0 * pascals_per_percent(point) / pascals_per_percent(air)
}

// The humidity that's in balance with ice at this point, as far as air can hold it. Above zero
// there's no ice, so the point is a dew point.
pub fn humidity_for_frost_point(air: F64, point: F64) -> F64 {
  humidity = if point < 0.0 {
    611.2 * (22.46 * point / (272.62 + point)).exp() / pascals_per_percent(air)
  } else {
    humidity_for_dew_point(air, point)
  }

  min(humidity, 100.0)
}

pub fn drawn_mishap(edit rng: random.Rng, chance: F64) -> Mishap? {
  if rng.chance(chance) { rng.choice(Mishap.all) } else { none }
}

// The temperature and humidity of air that the instrument can measure. It's often humid, which
// thickens a film, and its dew point is often very low or just below zero, where a film is slowest
// to thin.
pub fn measurable_air(edit rng: random.Rng) -> (F64, F64) {
  dew_point = match rng.below(4) {
    0 => -58.0 + 15.0 * rng.float()
    1 => -0.45 + 0.15 * rng.float()
    2 => -10.0 * rng.float()
    else => -58.0 + 80.0 * rng.float()
  }

  air = dew_point + 25.0 * rng.float().powi(3)
  (air, humidity_for_dew_point(air, dew_point))
}

// The air, humidity and dirt of weather that must give no fault while it's still. Its frost point
// is at least -59 degrees, and within 25 of the air.
pub fn fault_free_weather(edit rng: random.Rng) -> (F64, F64, Int) {
  // A film forms most slowly at the cold end, and each limit is often met exactly.
  point = max(-60.0 + 85.0 * rng.float().powi(3), -59.0)
  air = point + min(-3.0 + 33.0 * rng.float(), 25.0)
  (air, humidity_for_frost_point(air, point), rng.between(0, 100))
}
