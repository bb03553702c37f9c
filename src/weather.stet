// A made-up weather history, which is a text with one row on each line:
//
//   TIME  AIR  HUMIDITY  DIRT  [MISHAP]  # comment
//
// The numbers change evenly from one row to the next, and a mishap lasts until the next row.

// Seconds since 0:00.
pub type Time = Int where 0 <= it < 1_000_000 * 3600

pub type Mishap = beam_blocked | cooler_dead | thermometer_dead

pub data Conditions {
  air_celsius: F64,
  humidity_percent: F64,            // This is relative to water, even below freezing.
  dirt_percent_per_day: F64 = 0.0,  // How fast dirt dims the beam.
  mishap: Mishap? = none,
}

pub data Row { time: Time, conditions: Conditions }

pub type History { pub readonly rows: List<Row> }
  claim @rows.size >= 2
  claim is_in_order(@rows)

spec fn is_in_order(rows: [Row]) -> Bool {
  every i in 1..rows.size { rows[i - 1].time < rows[i].time }
}

pub table Problem | message: Str {
  wrong_columns   | "expected TIME AIR HUMIDITY DIRT, and at most one mishap"
  bad_time        | "the time must be H:MM or H:MM:SS, under a million hours"
  out_of_order    | "the time must be later than the row before"
  bad_air         | "the air must be from -70 to 50 degrees Celsius"
  bad_humidity    | "the humidity must be from 0 to 100 percent"
  bad_dirt        | "the dirt must be from 0 to 100 percent a day"
  bad_mishap      | "the mishap must be beam_blocked, cooler_dead or thermometer_dead"
}

pub type Invalid = line(Int, Problem) | too_few_rows

pub Invalid is Shown {
  fn text(self) -> Text {
    match self {
      :line(number, problem) => "line {number}: {problem.message}"
      :too_few_rows => "a history needs at least two rows, for its start and its end"
    }
  }
}

pub fn parse(text: [u8]) -> History {
  var rows = List<Row>()
  for index, line in text.utf8_lossy().lines() {
    (content, _) = line.cut('#')
    if content.is_blank() { continue }
    row = parse_row(content) catch problem { fail Invalid.line(index + 1, problem) }
    if rows.last() is some(previous) and previous.time >= row.time {
      fail Invalid.line(index + 1, :out_of_order)
    }

    rows.push(row)
  }

  if rows.size < 2 { fail Invalid.too_few_rows }
  History { rows }
}

fn parse_row(line: Str) -> Row {
  words = line.words().list()
  if words.size != 4 and words.size != 5 { fail Problem.wrong_columns }
  time = parse_time(words[0]) else fail Problem.bad_time
  var conditions = Conditions {
    air_celsius: parse_number(words[1], -70.0, 50.0) else fail Problem.bad_air,
    humidity_percent: parse_number(words[2], 0.0, 100.0) else fail Problem.bad_humidity,
    dirt_percent_per_day: parse_number(words[3], 0.0, 100.0) else fail Problem.bad_dirt,
  }

  if words.get(4) is some(name) {
    mishap = Mishap.from_name(name) else fail Problem.bad_mishap
    conditions.mishap = mishap
  }

  Row { time, conditions }
}

fn parse_number(word: Str, low: F64, high: F64) -> F64? {
  number = try word.to_float()
  if low <= number <= high { number } else { none }
}

fn parse_time(word: Str) -> Time? {
  (hour_digits, rest) = word.cut(':')
  (minute_digits, second_digits) = (try rest).cut(':')
  hours = try u32.of(try hour_digits.to_u64())
  minutes = try parse_sixtieths(minute_digits)
  seconds = try parse_sixtieths(second_digits else "00")
  Time.of(Int(hours) * 3600 + minutes * 60 + seconds)
}

fn parse_sixtieths(digits: Str) -> Int? {
  claim if result is some(number) { 0 <= number < 60 }

  value = try digits.to_u64()
  if digits.size == 2 and value < 60 { Int(value) } else { none }
}

pub fn History.seconds(self) -> Int { @rows[@rows.size - 1].time - @rows[0].time }

// The weather at a time between two neighboring rows.
pub fn between(from: Row, to: Row, time: Time) -> Conditions {
  require from.time <= time < to.time

  share = F64(time - from.time) / F64(to.time - from.time)
  (start, end) = (from.conditions, to.conditions)
  Conditions {
    air_celsius: blend(start.air_celsius, end.air_celsius, share),
    humidity_percent: blend(start.humidity_percent, end.humidity_percent, share),
    dirt_percent_per_day: blend(start.dirt_percent_per_day, end.dirt_percent_per_day, share),
    mishap: start.mishap,
  }
}

fn blend(start: F64, end: F64, share: F64) -> F64 { start + (end - start) * share }
