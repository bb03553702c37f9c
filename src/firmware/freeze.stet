// Decides when a doubtful film is forced to freeze, and when its ice is kept from melting.
must not panic

import ./device { Temperature }
import ./observation { Observation, certain_film }
import ./phase { Label }
import ./regulator { Regulator }
import ./stage { Change }
import ./thinning
import ./timer { Timer, long_ago, tick }

pub const setpoint = phase.freezing_temperature - 5000
pub const longest_seconds = 60
const retry_seconds = 1800  // This is the wait after a freeze that was given up.

// Any nearer to zero, the thick ice that a freeze leaves couldn't be thinned without melting it.
const warmest_worth_freezing = -1000
const drying_error = 1000  // How far too low the estimate can be while a thick film dries fast.

// For this long after a freeze, a film above zero may be its thick ice, melted. That's the time
// that thick ice is given to thin, so by then it has thinned or is due to be baked off.
const meltwater_seconds = thinning.longest_seconds

// Ice is thinned no warmer than this, so that it stays beyond doubt.
pub const ice_ceiling = -300

// After a freeze, the regulator's estimate takes this long to recover from the plunge.
const recovery_seconds = 60

// The freezes that have ended since the last bake.
pub type Freezes { since_last: Timer = long_ago, since_given_up: Timer = long_ago }

pub fn Freezes.new() -> Freezes { Freezes {} }

pub fn Freezes.note(edit self, change: Change) {
  match change {
    :bake_finishes => self = Freezes()
    :freeze_works => @since_last = 0
    :freeze_is_given_up => self = Freezes { since_last: 0, since_given_up: 0 }
    :freeze_begins | :bake_begins | :rest_begins(_) => {}
  }
}

pub fn Freezes.end_second(edit self) {
  @since_last = tick(@since_last)
  @since_given_up = tick(@since_given_up)
}

// A film that balances below the freezing setpoint needs no forcing, which would only warm it.
pub fn Freezes.should_begin(self, seen: Observation, label: Label, regulator: Regulator) -> Bool {
  label == :doubtful
    and seen.film >= certain_film
    and @since_given_up >= retry_seconds
    and setpoint < regulator.balance_point(:doubtful) < @warmest_to_freeze(seen)
}

// Ice that's let go in a thaw leaves thick water, which is dried above zero. If the low estimate
// from that were trusted, freezing and melting would never end.
fn Freezes.warmest_to_freeze(self, seen: Observation) -> Temperature {
  may_be_meltwater = seen.mirror > 0 and @since_last < meltwater_seconds
  if may_be_meltwater { warmest_worth_freezing - drying_error } else { warmest_worth_freezing }
}

// In a thaw, the ice has to be let go.
pub fn Freezes.should_keep_ice(self, label: Label, regulator: Regulator) -> Bool {
  label == :frost
    and (@since_last < recovery_seconds or regulator.balance_point(:frost) < ice_ceiling)
}
