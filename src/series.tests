fn periods_of(text: Str, length: Length) -> List<Period> {
  var periods = List<Period>()
  run(weather.parse(text), 1, length, finished => periods.push(finished))
  periods
}

// Each period's start, and how many of the run's seconds it has.
fn minutes_between(from: Str, to: Str) -> List<(Int, Int)> {
  periods_of("{from} 10 70 0\n{to} 10 70 0", 60).map(one => (one.start, one.counts.seconds()))
}

test "periods start at multiples of their length, and include their start but not their end" {
  expect minutes_between("0:01", "0:03") == [(60, 60), (120, 60)]
  expect minutes_between("0:00:59", "0:02:01") == [(0, 1), (60, 60), (120, 1)]
  expect minutes_between("0:01:30", "0:01:31") == [(60, 1)]
}

test "the last period may end after the latest time that the weather can have" {
  [last] = periods_of("999999:59:00 10 70 0\n999999:59:59 10 70 0", 86_400) else panic("one")
  expect last.start == 999_984 * 3600 and last.counts.seconds() == 59
}
