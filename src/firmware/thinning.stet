// Decides when a film that won't thin has to be baked off early. Ice hardly thins in very dry air,
// or with its frost point just below zero.
must not panic

import ./observation { Observation, target_film }
import ./stage { Change }
import ./steadiness { film_tolerance }
import ./timer { Timer, tick }

// A film that stays too thick for this long is baked off. It has to be longer than the 22 minutes
// that freezing and thinning can take in still weather, or baking and freezing would never end.
pub const longest_seconds = 1800

pub fn is_too_thick(seen: Observation) -> Bool { seen.film > target_film + film_tolerance }

pub type Thinning { too_thick: Timer = 0 }

pub fn Thinning.new() -> Thinning { Thinning {} }

// The count runs on through a freeze, or a film that's melted and frozen over and over would never
// be baked off. Only a freeze that ends `out_of_reach` or is given up starts it again, since then
// the cooler may have had no chance to thin the film.
pub fn Thinning.note(edit self, change: Change, was_out_of_reach: Bool) {
  starts_again = match change {
    :bake_finishes | :freeze_is_given_up => true
    :freeze_begins => was_out_of_reach
    :freeze_works | :bake_begins | :rest_begins(_) => false
  }

  if starts_again { @too_thick = 0 }
}

pub fn Thinning.observe(edit self, second: Observation?) {
  @too_thick = if second is some(seen) and is_too_thick(seen) { tick(@too_thick) } else { 0 }
}

// If the cooler is at fault, a bake would only fail.
pub fn Thinning.calls_for_bake(self, is_out_of_reach: Bool) -> Bool {
  @too_thick >= longest_seconds and not is_out_of_reach
}
