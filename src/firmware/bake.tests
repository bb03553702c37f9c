import /src/mirror { Mirror }
import /src/weather { Conditions }

// How many seconds the bake takes, if it ends at all.
fn seconds_taken(mirror: Temperature, beam_at: fn(Int) -> Int) -> Int? {
  var bake = Bake()
  for second in 0..longest_seconds {
    bake = bake.after(mirror, beam_at(second))
    if bake.is_done() { return second }
  }

  none
}

test "a bake ends 5 seconds after the beam levels off" {
  expect seconds_taken(75_000, _ => 900_000) == 5
  expect seconds_taken(75_000, second => 900_000 + min(second, 20) * 1000) == 25
}

test "a slow brightening isn't mistaken for a plateau" {
  expect seconds_taken(80_000, second => 900_000 + second * 50) is none
}

test "a level beam proves nothing if the mirror is cool, or the beam is dark" {
  expect seconds_taken(74_999, _ => 900_000) is none
  expect seconds_taken(80_000, _ => 9_999) is none
}

test "the fastest dirt can't pass for a film before the next bake" {
  sooty = Conditions { air_celsius: 0.0, humidity_percent: 0.0, dirt_percent_per_day: 100.0 }
  var rig = Mirror(0.0, 1)
  dry_beam = rig.sample(sooty).beam

  // A freeze that's under way can put a bake off by a minute.
  for _ in 0..interval_seconds + 60 { rig.advance(0, sooty) }
  film = observation.film_from(rig.sample(sooty).beam, dry_beam) else panic("the beam is clear")
  expect film < observation.certain_film
}
