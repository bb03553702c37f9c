// The pressure of saturated vapor, in fixed point. Floats only fill the tables, at build time.
must not panic

import ./device { Temperature }

// Micropascals.
pub type Pressure = Int where 1 <= it <= highest_pressure
pub const highest_pressure = 300_000_000_000

const coldest = -100_000
const step = 250
const last_index = 800
type Curve = [Pressure; last_index + 1]

const water_curve = curve(17.62, 243.12) else panic("each pressure fits")
const ice_curve = curve(22.46, 272.62) else panic("each pressure fits")

// Tabulates the Magnus formula with the given coefficients.
fn curve(factor: F64, offset: F64) -> Curve? {
  var pressures: Curve = [1; last_index + 1]
  for index in 0..=last_index {
    celsius = F64(coldest + index * step) / 1000.0
    pressure = 611.2e6 * (factor * celsius / (offset + celsius)).exp()
    pressures[index] = try Pressure.of(try pressure.round().to_int())
  }

  pressures
}

pub fn over_water(temperature: Temperature) -> Pressure { look_up(water_curve, temperature) }
pub fn over_ice(temperature: Temperature) -> Pressure { look_up(ice_curve, temperature) }

fn look_up(pressures: Curve, temperature: Temperature) -> Pressure {
  index = (temperature - coldest) / step
  past = (temperature - coldest) % step
  if index == last_index { return pressures[index] }
  pressures[index] + (pressures[index + 1] - pressures[index]) * past / step
}

// The temperature at which water, or ice, is in balance with this much vapor. A pressure that's off
// the scale gives the nearer end of it.
pub fn dew_point(pressure: Int) -> Temperature { invert(water_curve, pressure) }
pub fn frost_point(pressure: Int) -> Temperature { invert(ice_curve, pressure) }

fn invert(pressures: Curve, pressure: Int) -> Temperature {
  if pressure <= pressures[0] { return coldest }
  if pressure >= pressures[last_index] { return coldest + last_index * step }

  var low = 0, high = last_index
  while high - low > 1 {
    invariant 0 <= low < high <= last_index and pressures[low] <= pressure < pressures[high]

    middle = (low + high) / 2
    if pressures[middle] <= pressure { low = middle } else { high = middle }
  }

  coldest + low * step + (pressure - pressures[low]) * step / (pressures[high] - pressures[low])
}
