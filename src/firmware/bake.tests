// How many seconds the bake takes, if it ends at all.
fn seconds_taken(mirror: Temperature, beam_at: fn(Int) -> Int) -> Int? {
  var bake = Bake()
  for second in 0..longest_seconds {
    bake = bake.after(mirror, beam_at(second))
    if bake.is_done() { return second }
  }

  none
}

test "a bake ends 5 seconds after the beam levels off" {
  expect seconds_taken(75_000, _ => 900_000) == 5
  expect seconds_taken(75_000, second => 900_000 + min(second, 20) * 1000) == 25
}

test "a slow brightening isn't mistaken for a plateau" {
  expect seconds_taken(80_000, second => 900_000 + second * 50) is none
}

test "a level beam proves nothing if the mirror is cool, or the beam is dark" {
  expect seconds_taken(74_999, _ => 900_000) is none
  expect seconds_taken(80_000, _ => 9_999) is none
}
