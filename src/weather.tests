test "rows are read, and comments and blank lines are skipped" {
  history = parse("# night\r\n6:00 -5.5 80 2\r\n\n30:01:02\t3 100 0 cooler_dead # thaw")
  expect history.rows.map(row => row.time) == [21_600, 108_062]
  expect history.rows[0].conditions
    == Conditions { air_celsius: -5.5, humidity_percent: 80.0, dirt_percent_per_day: 2.0 }
  expect history.rows[1].conditions.mishap == :cooler_dead
  expect history.seconds() == 86_462
}

fn problem_with(second_line: Str) -> Problem? {
  _ = parse("1:00 0 50 0\n{second_line}") catch invalid {
    :line(2, problem) = invalid else panic("only the second line can be wrong")
    return problem
  }

  none
}

test "the ends of each range are allowed" {
  expect problem_with(each("1:00:01 -70 0 0", "999999:59:59 50 100 100")) is none
}

test "a bad row is refused with its line and its problem" {
  for line in ["2:00 0 50", "2:00 0 50 0 cooler_dead beam_blocked"] {
    expect problem_with(line) == :wrong_columns
  }

  for time in ["2", "2:0", "2:60", "2:00:60", "2:00:", "-2:00", "2:00:00:00", "1000000:00"] {
    expect problem_with("{time} 0 50 0") == :bad_time
  }

  for time in ["1:00", "0:59:59"] { expect problem_with("{time} 0 50 0") == :out_of_order }
  for air in ["-70.1", "50.1", "nan", "inf", "cold"] {
    expect problem_with("2:00 {air} 50 0") == :bad_air
  }

  for percent in ["-1", "100.1"] {
    expect problem_with("2:00 0 {percent} 0") == :bad_humidity
    expect problem_with("2:00 0 50 {percent}") == :bad_dirt
  }

  expect problem_with("2:00 0 50 0 moose") == :bad_mishap
}

test "a history has a start and an end" {
  expect parse(each("", "# nothing", "0:00 0 50 0")) fails :too_few_rows
}

test "numbers change evenly, and a mishap lasts until the next row" {
  rows = parse("1:00 -10 40 0 beam_blocked\n2:00 10 80 8").rows
  expect between(rows[0], rows[1], 3600) == rows[0].conditions
  expect between(rows[0], rows[1], 4500) == Conditions {
    air_celsius: -5.0,
    humidity_percent: 50.0,
    dirt_percent_per_day: 2.0,
    mishap: :beam_blocked,
  }
}

test "damaged text is refused or gives a history that moves forward" (position: u8, byte: u8) {
  var text = copy "0:00 -5.5 80 2 # a\n30:01:02 3 100 0 cooler_dead\n".bytes
  text[Int(position) % text.size] = byte
  history = parse(text) catch _ { return }
  expect history.seconds() > 0
}
