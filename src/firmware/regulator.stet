// The outer control loop, which picks the mirror temperature that holds the film at its target.
//
// A degree of error grows the film thousands of times faster in a warm fog than in arctic air, so
// no one gain in degrees would do. The loop works in vapor pressure instead, where growth is
// linear.
must not panic

import ./device { Temperature }
import ./observation { Film, Observation, certain_film, target_film }
import ./phase { Label }
import ./vapor { Pressure, highest_pressure }

// The surplus vapor that adds one unit of film in a second. An error here changes how fast the loop
// settles, but not where.
const micropascals_per_unit = 1200

const smoothing_seconds = 8
const correcting_seconds = 10

// The balance is checked against a quicker estimate, which a passing gust doesn't linger in.
const checking_seconds = 4

// In dry air, the beam's noise alone moves that estimate by up to about this many micropascals.
const balance_noise = 12_000

// This stays clear of the end of the thermometer's scale.
pub const coldest_setpoint = -90_000

pub type Regulator {
  ambient: Pressure = 1,  // An estimate of the air's vapor. It steers, and is never published.
  quick_ambient: Pressure = 1,
  previous: Observation? = none,
}

pub fn Regulator.new() -> Regulator { Regulator {} }

pub fn Regulator.observe(edit self, second: Observation?, label: Label) {
  if @previous is some(before) and second is some(now) {
    surplus = (now.film - before.film) * micropascals_per_unit
    balance = saturation((before.mirror + now.mirror) / 2, label)
    implied = (balance + surplus).clamp(1, highest_pressure)  // Noise can push it off the scale.
    @quick_ambient += (implied - @quick_ambient) / checking_seconds

    // A dry mirror tells nothing, so smoothing starts afresh with each film.
    is_new_film = before.film < certain_film
    @ambient = if is_new_film {
      implied
    } else {
      @ambient + (implied - @ambient) / smoothing_seconds
    }
  }

  @previous = second
}

// Roughly where the film would neither grow nor shrink.
pub fn Regulator.balance_point(self, label: Label) -> Temperature {
  saturation_point(@ambient, label)
}

// Whether the vapor that this mirror stands for is within 0.4% of what the film has just shown. The
// rest of the instrument's accuracy is needed for dirt, noise and the estimate's own lag.
pub fn Regulator.is_in_balance(self, mirror: Temperature, label: Label) -> Bool {
  (saturation(mirror, label) - @quick_ambient).abs() <= max(@quick_ambient / 250, balance_noise)
}

pub fn Regulator.setpoint(self, film: Film, label: Label) -> Temperature {
  wanted = (film - target_film) * micropascals_per_unit / correcting_seconds

  // The mirror stays within several degrees of balance, so that it can get back there in time.
  correction = wanted.clamp(-@ambient * 3 / 4, @ambient)
  max(saturation_point(@ambient + correction, label), coldest_setpoint)
}

fn saturation(mirror: Temperature, label: Label) -> Pressure {
  if label == :frost { vapor.over_ice(mirror) } else { vapor.over_water(mirror) }
}

fn saturation_point(pressure: Int, label: Label) -> Temperature {
  if label == :frost { vapor.frost_point(pressure) } else { vapor.dew_point(pressure) }
}
