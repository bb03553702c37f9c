// What the firmware publishes each second.
must not panic

import ./device { Temperature }
import ./phase { Label }
import ./vapor { Pressure }

// Only a second of measuring can carry a reading.
pub type Status = measuring(Reading) | settling | cleaning | fault(Fault)

pub type Fault = no_thermometer | dark_beam | bake_failed | out_of_reach

pub data Reading { label: Label, mirror: Temperature, humidity: Humidity? }

pub data Humidity {
  pressure: Pressure,
  per_mille: Int,  // This is relative to saturation over water, at the air's temperature.
}

// The pressure as it's printed.
pub fn Humidity.millipascals(self) -> Int { (@pressure + 500) / 1000 }

// Dew goes by the water curve and frost by the ice curve. The percent is that pressure over the
// water curve's for the air, to the nearest tenth.
pub spec fn has_right_humidity(reading: Reading, air: Temperature) -> Bool {
  humidity = reading.humidity else return reading.label == :doubtful
  is_on_its_curve = match reading.label {
    :dew => humidity.pressure == vapor.over_water(reading.mirror)
    :frost => humidity.pressure == vapor.over_ice(reading.mirror)
    :doubtful => false
  }

  saturated = vapor.over_water(air)
  is_on_its_curve
    and -saturated <= 2 * (humidity.per_mille * saturated - 1000 * humidity.pressure) <= saturated
}

pub fn Reading.new(label: Label, mirror: Temperature, air: Temperature) -> Reading {
  claim result.label == label and result.mirror == mirror
  claim has_right_humidity(result, air)

  // Water and ice give different answers, so a doubtful film gives none.
  claim (result.humidity is none) == (label == :doubtful)

  pressure = match label {
    :dew => vapor.over_water(mirror)
    :frost => vapor.over_ice(mirror)
    :doubtful => return Reading { label, mirror, humidity: none }
  }

  saturated = vapor.over_water(air)
  per_mille = (pressure * 1000 + saturated / 2) / saturated
  Reading { label, mirror, humidity: Humidity { pressure, per_mille } }
}

expect Reading(:dew, 10_000, 20_000).humidity?.per_mille == 526
expect Reading(:frost, -20_000, -20_000).humidity?.per_mille == 820
