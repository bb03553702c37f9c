// Watches whether the mirror follows its setpoint, and decides when the fault `out_of_reach` is on.
must not panic

import ./device { Temperature }
import ./observation { Observation, certain_film }
import ./phase
import ./stage { Change }
import ./steadiness
import ./thinning
import ./timer { Timer, tick }

// In drier air than this, dirt can gather nearly as fast as frost, which spoils the balance.
const lowest_reading = -60_000

// The mirror is under control while it's this near its setpoint, and not below the lowest reading.
const tracking_tolerance = 50

// How long the mirror may be out of control before that's a fault.
const patience_seconds = 600

// In deep cold, the first film after a bake takes over 20 minutes to form. It's given this long.
const forming_seconds = 1800

// A working cooler keeps the mirror less than this far above its setpoint while a film grows.
const cooling_tolerance = 1000

pub type Reach {
  pub readonly is_lost: Bool = false,  // Whether the fault is on.
  under_control: Timer = 0,
  out_of_control: Timer = 0,
  has_measured: Bool = false,  // Whether a reading has come since the last bake.
}

pub fn Reach.new() -> Reach { Reach {} }

// Any change of stage ends the fault, and starts both counts again.
pub fn Reach.note(edit self, change: Change) {
  self = Reach { has_measured: @has_measured and change is not :bake_finishes }
}

pub fn Reach.note_reading(edit self) { @has_measured = true }

// Takes in a second of regulating.
pub fn Reach.observe(edit self, seen: Observation, setpoint: Temperature, since_bake: Timer) {
  is_controlled =
    (setpoint - seen.mirror).abs() <= tracking_tolerance and seen.mirror >= lowest_reading
  @under_control = if is_controlled { tick(@under_control) } else { 0 }
  @out_of_control = if is_controlled { 0 } else { tick(@out_of_control) }
  @is_lost = not is_controlled and (@is_lost or @has_lost_patience(seen, setpoint, since_bake))
}

fn Reach.has_lost_patience(
  self,
  seen: Observation,
  setpoint: Temperature,
  since_bake: Timer,
) -> Bool {
  if @has_measured or since_bake > forming_seconds { return @out_of_control > patience_seconds }

  // The fault is due by now, even if a failed freeze or a chance moment on the setpoint has
  // restarted the count.
  if since_bake == forming_seconds { return @out_of_control > patience_seconds / 2 }
  @out_of_control > patience_seconds and not is_forming_frost(seen, setpoint)
}

// Mist shows within 10 minutes in any air that can be measured. After that, the mirror may have to
// stay below the lowest reading for a long while, to grow the rest of the film.
fn is_forming_frost(seen: Observation, setpoint: Temperature) -> Bool {
  seen.film >= certain_film
    and not thinning.is_too_thick(seen)
    and seen.mirror < min(setpoint + cooling_tolerance, phase.freezing_temperature)
}

pub fn Reach.has_stayed_in_control(self) -> Bool { @under_control >= steadiness.required_seconds }
