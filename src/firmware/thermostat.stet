// The inner control loop, which drives the cooler to bring the mirror to a setpoint.
//
// It's a PI controller whose integral follows the effort that was really applied. So it can't wind
// up while the cooler is flat out, and the mirror arrives from a bake with little overshoot.
must not panic

import ./device { Drive, Temperature, full_drive }

// The cooler's ratings. Effort is how far from the air a drive would hold the mirror in the end, in
// millionths of a degree.
const cooling_reach = 60_000_000
const heating_reach = 160_000_000
const lag_seconds = 15
type Effort = Int where -cooling_reach <= it <= heating_reach

// Effort for each thousandth of a degree of error. This closes about half the error each second.
const gain = 8000

pub type Thermostat { holding_effort: Effort = 0 }

pub fn Thermostat.new() -> Thermostat { Thermostat {} }

pub fn Thermostat.drive_toward(edit self, setpoint: Temperature, mirror: Temperature) -> Drive {
  @apply((@holding_effort + gain * (setpoint - mirror)).clamp(-cooling_reach, heating_reach))
}

pub fn Thermostat.rest(edit self) -> Drive {
  claim result == 0

  @apply(0)
}

fn Thermostat.apply(edit self, effort: Effort) -> Drive {
  @holding_effort += (effort - @holding_effort) / lag_seconds
  if effort < 0 { effort * full_drive / cooling_reach } else { effort * full_drive / heating_reach }
}
