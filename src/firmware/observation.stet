// What the firmware makes of one second's sample.
must not panic

import ./device { Light, Sample, Temperature }

// How thick the film looks, in millionths of the target. Dirt looks just like film.
pub type Film = Int where -2 * target_film <= it <= 250 * target_film

// The target dims the beam by a third.
pub const target_film = 1_000_000

// This is more than dirt can fake between two bakes, so some of it is really water or ice.
pub const certain_film = target_film / 2

// No film is thick enough to dim the beam below this.
pub const dimmest_beam = 10_000

pub data Observation { mirror: Temperature, film: Film }

// Every second since the start, with none where nothing could be observed. Only proofs keep this.
pub type Past = ProofOnly<List<Observation?>>

pub fn from_sample(sample: Sample, dry_beam: Light) -> Observation? {
  claim (result is none) == (sample.mirror is none or sample.beam < dimmest_beam)
  claim if result is some(seen) { sample.mirror == seen.mirror }

  // The film is the one that would dim the dry beam to this one, rounded down.
  claim if result is some(seen) {
    sample.beam * (2_000_000 + seen.film) <= dry_beam * 2_000_000
      and dry_beam * 2_000_000 < sample.beam * (2_000_001 + seen.film)
  }

  Observation { mirror: try sample.mirror, film: try film_from(sample.beam, dry_beam) }
}

pub fn film_from(beam: Light, dry_beam: Light) -> Film? {
  if beam < dimmest_beam { return none }
  dry_beam * 2 * target_film / beam - 2 * target_film
}

expect film_from(900_000, 900_000) == 0
expect film_from(600_000, 900_000) == target_film
expect film_from(9_999, 900_000) is none
