// The text that the command prints.
import ./decimals { Tenths, Thousandths }
import ./firmware/device { Temperature, full_drive }
import ./firmware/status { Reading, Status }
import ./mirror { Mirror }
import ./means { Means }
import ./period { Cover, Period }
import ./station { Second }
import ./tally { Tally }
import ./weather { Time }

pub type Interval = Int where it >= 1

pub const log_heading = "#     time  what      mirror_c   vapor_pa  humidity\n"
pub const trace_heading = "#     time  mirror_c     beam  drive  real_film  state\n"

pub const csv_heading = "start,air_c,vapor_pa,dew_point_c,frost_point_c,humidity,humidity_ice,flag,"
  + "dew_s,frost_s,doubtful_s,settling_s,cleaning_s,fault_s\n"

// The usual output, which has a line for each change of state, and the readings.
pub type Logbook { interval: Interval, previous: Status? = none, last_reading: Time = 0 }

pub fn Logbook.new(interval: Interval) -> Logbook { Logbook { interval } }

pub fn Logbook.record<E>(edit self, time: Time, now: Status, print: fn(Str) fails E) {
  if not (@previous is some(before) and is_same_state(before, now)) {
    print("{clock(time)}  {state_name(now)}\n")
  }

  if now is :measuring(reading) and @is_due(time, reading) {
    print("{clock(time)}  {reading_text(reading)}\n")
    @last_reading = time
  }

  @previous = now
}

fn Logbook.is_due(self, time: Time, reading: Reading) -> Bool {
  some(:measuring(before)) = @previous else return true
  before.label != reading.label or time - @last_reading >= @interval
}

fn is_same_state(a: Status, b: Status) -> Bool {
  (a is :measuring(_) and b is :measuring(_)) or a == b
}

fn state_name(state: Status) -> Text {
  match state {
    :measuring(_) => "measuring"
    :settling => "settling"
    :cleaning => "cleaning"
    :fault(fault) => "fault {fault.name}"
  }
}

fn reading_text(reading: Reading) -> Text {
  var pascals = "-", percent = "-"
  if reading.humidity is some(humidity) {
    pascals = Thousandths.units(humidity.millipascals()).text()
    percent = "{Tenths.units(humidity.per_mille)}%"
  }

  label = reading.label.name.pad_end(8)
  "{label}  {degrees(reading.mirror)}  {pascals.pad_start(9)}  {percent.pad_start(8)}"
}

pub fn trace_line(second: Second, rig: Mirror) -> Text {
  measured = second.sample.mirror.map(degrees) else "-".pad_start(8)
  beam = "{second.sample.beam}".pad_start(7)
  drive = "{second.output.drive * 100 / full_drive}%".pad_start(5)
  film = if rig.film == 0.0 { "none" } else if rig.has_ice() { "ice" } else { "water" }
  state = state_name(second.output.status)
  "{clock(second.time)}  {measured}  {beam}  {drive}  {film.pad_end(9)}  {state}\n"
}

pub fn summary(totals: Tally) -> Text {
  "# {totals.seconds()} s: {totals.measuring()} measuring, {totals.settling} settling, "
    + "{totals.cleaning} cleaning, {totals.fault} fault\n"
    + "# measuring: {totals.dew} s dew, {totals.frost} s frost, {totals.doubtful} s doubtful\n"
    + "# cleaning gaps: {totals.gaps}, the longest {totals.longest_gap} s\n"
}

pub fn csv_row(row: Period, cover: Cover) -> Text {
  humidity = row.humidity(cover).map(humidity_columns) else ",,,,"
  counts = row.counts
  "{time_text(row.start)},{row.air_celsius()},{humidity},{row.flag(cover).name},"
    + "{counts.dew},{counts.frost},{counts.doubtful},"
    + "{counts.settling},{counts.cleaning},{counts.fault}\n"
}

fn humidity_columns(average: Means) -> Text {
  frost_point = average.frost_point()?.text() else ""
  over_ice = average.percent_over_ice?.text() else ""
  "{average.pascals},{average.dew_point()},{frost_point},{average.percent},{over_ice}"
}

fn degrees(temperature: Temperature) -> Text { Thousandths.units(temperature).text().pad_start(8) }

fn clock(time: Time) -> Text { time_text(time).pad_start(10) }

fn time_text(time: Time) -> Text {
  "{time / 3600}:{(time / 60 % 60).zero_pad(2)}:{(time % 60).zero_pad(2)}"
}
