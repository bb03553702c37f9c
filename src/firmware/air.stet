// Decides whether the air's temperature is calm enough to work out a percent from.
//
// The film takes up to 10 seconds to show a change in the vapor, but the air's thermometer shows
// one at once. Dividing the old vapor by the new air would give a humidity that the air never had.
must not panic

import ./device { Temperature }

const required_seconds = 10

// Over the required time, this adds up to about 1% of the humidity.
const largest_step = 10

// In each of the last 10 seconds, the air moved by at most 0.01 degrees.
pub spec fn has_stayed_calm(past: [Temperature]) -> Bool {
  past.size > 10 and every i in past.size - 10..past.size { is_small_step(past[i - 1], past[i]) }
}

spec fn is_small_step(from: Temperature, to: Temperature) -> Bool { -10 <= to - from <= 10 }

pub type Air {
  latest: Temperature? = none,
  calm_seconds: Seconds = 0,
  pub readonly past: ProofOnly<List<Temperature>> = proof_only([]),
}
  claim @latest == @past.last()

  // The count is the length of the latest unbroken run, as far as the length that's needed.
  claim @calm_seconds == 0 or @calm_seconds < @past.size
  claim every i in @past.size - @calm_seconds..@past.size { is_small_step(@past[i - 1], @past[i]) }
  claim if @calm_seconds < min(required_seconds, @past.size - 1) {
    not is_small_step(@past[@past.size - @calm_seconds - 2], @past[@past.size - @calm_seconds - 1])
  }

type Seconds = Int where 0 <= it <= required_seconds

pub fn Air.new() -> Air {
  claim result.past == []

  Air {}
}

pub fn Air.observe(edit self, temperature: Temperature) {
  claim @past == old @past + [temperature]

  is_small = @latest is some(before) and (temperature - before).abs() <= largest_step
  @calm_seconds = if is_small { min(@calm_seconds + 1, required_seconds) } else { 0 }
  @latest = temperature
  @past = proof_only(@past + [temperature])
}

pub fn Air.is_calm(self) -> Bool {
  claim result == has_stayed_calm(@past)

  @calm_seconds == required_seconds
}

test "it takes 10 small steps to be calm, at the start and after a larger one" {
  direction = each(-1, 1)
  var air = Air(), temperature = 0
  for _ in 0..2 {
    for steps in 0..20 {
      temperature += direction * if steps == 0 { 11 } else { 10 }
      air.observe(temperature)
      expect air.is_calm() == (steps >= 10)
    }
  }
}
