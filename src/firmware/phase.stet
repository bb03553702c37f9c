// Works out whether the film is water or ice. The beam can't tell them apart, so the only evidence
// is how warm and how cold the film has been.
must not panic

import ./observation { Observation, Past, certain_film }

pub type Label = dew | frost | doubtful

// This close to zero, the thermometer isn't trusted to say which side the film is on.
const zero_margin = 100
const melting_seconds = 30

// Water can't be supercooled this far.
pub const freezing_temperature = -40_000
const freezing_seconds = 3

// The film has been above 0.1 degrees for the last 30 seconds, so any ice has melted.
pub spec fn is_surely_water(past: [Observation?]) -> Bool {
  past.size >= 30 and every i in past.size - 30..past.size { has_film_above(past[i], 100) }
}

// The film spent 3 seconds below -40 degrees, and ever since it has been in sight and below -0.1.
pub spec fn is_surely_ice(past: [Observation?]) -> Bool {
  if past.size < 3 { return false }
  if every i in past.size - 3..past.size { has_film_below(past[i], -40_000) } { return true }
  has_film_below(past[past.size - 1], -100) and is_surely_ice(past[..past.size - 1])
}

spec fn has_film_above(second: Observation?, limit: Int) -> Bool {
  second is some(seen) and seen.film >= 500_000 and seen.mirror > limit
}

spec fn has_film_below(second: Observation?, limit: Int) -> Bool {
  second is some(seen) and seen.film >= 500_000 and seen.mirror < limit
}

pub type Evidence {
  warm_seconds: Count = 0,
  deep_seconds: Count = 0,
  is_ice: Bool = false,
  pub readonly past: Past = proof_only([]),
}
  claim @is_ice == is_surely_ice(@past)

  // Each count is the length of the latest unbroken run, as far as the length that's needed.
  claim @warm_seconds <= @past.size and @deep_seconds <= min(freezing_seconds, @past.size)
  claim every i in @past.size - @warm_seconds..@past.size { has_film_above(@past[i], zero_margin) }
  claim every i in @past.size - @deep_seconds..@past.size {
    has_film_below(@past[i], freezing_temperature)
  }
  claim if @warm_seconds < min(melting_seconds, @past.size) {
    not has_film_above(@past[@past.size - @warm_seconds - 1], zero_margin)
  }
  claim if @deep_seconds < min(freezing_seconds, @past.size) {
    not has_film_below(@past[@past.size - @deep_seconds - 1], freezing_temperature)
  }

type Count = Int where 0 <= it <= melting_seconds

pub fn Evidence.new() -> Evidence {
  claim result.past == []

  Evidence {}
}

pub fn Evidence.observe(edit self, second: Observation?) {
  claim @past == old @past + [second]

  if second is some(seen) and seen.film >= certain_film {
    is_warm = seen.mirror > zero_margin
    is_deep = seen.mirror < freezing_temperature
    @warm_seconds = if is_warm { min(@warm_seconds + 1, melting_seconds) } else { 0 }
    @deep_seconds = if is_deep { min(@deep_seconds + 1, freezing_seconds) } else { 0 }
    @is_ice = @deep_seconds == freezing_seconds or (@is_ice and seen.mirror < -zero_margin)
  } else {
    // Whatever forms next is a new film, which may well be supercooled water.
    @warm_seconds = 0
    @deep_seconds = 0
    @is_ice = false
  }

  @past = proof_only(@past + [second])
}

pub fn Evidence.label(self) -> Label {
  claim (result == :dew) == is_surely_water(@past)
  claim (result == :frost) == is_surely_ice(@past)

  if @is_ice { :frost } else if @warm_seconds == melting_seconds { :dew } else { :doubtful }
}
