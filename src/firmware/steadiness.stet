// Decides whether the film and the temperature have stayed steady for the required time.
must not panic

import ./observation { Observation, Past, target_film }

pub const required_seconds = 60
pub const film_tolerance = target_film / 50
const temperature_span = 100

// In each of the last 60 seconds the film was within 2% of its target, and no two of their
// temperatures are more than 0.1 degrees apart.
pub spec fn has_stayed_steady(past: [Observation?]) -> Bool {
  past.size >= 60
    and (every i in past.size - 60..past.size { is_on_target(past[i]) })
    and every i in past.size - 60..past.size {
      every j in past.size - 60..past.size { temperature(past[i]) - temperature(past[j]) <= 100 }
    }
}

spec fn is_on_target(second: Observation?) -> Bool {
  second is some(seen) and 980_000 <= seen.film <= 1_020_000
}

spec fn temperature(second: Observation?) -> Int { second?.mirror else 0 }

// The window slides, so weather that drifts slowly never interrupts the readings.
pub type Window {
  temperatures: [i32; required_seconds] = [0; required_seconds],  // This is a ring.
  next_slot: Slot = 0,
  seconds_on_target: Seconds = 0,
  pub readonly past: Past = proof_only([]),
}
  claim @seconds_on_target <= @past.size
  claim every i in @past.size - @seconds_on_target..@past.size {
    is_on_target(@past[i])
      and @temperatures[slot_before(@next_slot, @past.size - i)] == temperature(@past[i])
  }
  claim if @seconds_on_target < min(required_seconds, @past.size) {
    not is_on_target(@past[@past.size - @seconds_on_target - 1])
  }

type Slot = Int where 0 <= it < required_seconds
type Seconds = Int where 0 <= it <= required_seconds

spec fn slot_before(slot: Int, distance: Int) -> Int {
  if distance <= slot { slot - distance } else { slot - distance + required_seconds }
}

pub fn Window.new() -> Window {
  claim result.past == []

  Window {}
}

pub fn Window.observe(edit self, second: Observation?) {
  claim @past == old @past + [second]

  if second is some(seen) and (seen.film - target_film).abs() <= film_tolerance {
    @temperatures[@next_slot] = i32(seen.mirror)
    @next_slot = if @next_slot + 1 == required_seconds { 0 } else { @next_slot + 1 }
    @seconds_on_target = min(@seconds_on_target + 1, required_seconds)
  } else {
    @seconds_on_target = 0
  }

  @past = proof_only(@past + [second])
}

pub fn Window.is_steady(self) -> Bool {
  claim result == has_stayed_steady(@past)

  if @seconds_on_target < required_seconds { return false }
  var lowest = @temperatures[0], highest = @temperatures[0]
  for slot, held in @temperatures {
    invariant every earlier in 0..slot { lowest <= @temperatures[earlier] <= highest }
    invariant @temperatures.has(lowest) and @temperatures.has(highest)

    lowest = min(lowest, held)
    highest = max(highest, held)
  }

  // Every slot holds one of the last 60 seconds, so nothing older can spoil the answer.
  prove every slot in 0..required_seconds {
    @temperatures[slot]
      == temperature(@past[@past.size - required_seconds + slot_before(slot, @next_slot)])
  }

  Int(highest) - lowest <= temperature_span
}
