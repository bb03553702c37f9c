// Wires the firmware to the simulated mirror, and runs them through a weather history.
import ./firmware/bake { Chime }
import ./firmware/controller { Controller, Output }
import ./firmware/device { Sample }
import ./firmware/status { Status }
import ./mirror { Mirror }
import ./tally { Tally }
import ./weather { Conditions, History, Time }

pub data Second { time: Time, conditions: Conditions, sample: Sample, output: Output }

// The seconds between the times at which the station's clock calls for a bake, counted from 0:00.
pub type BakeInterval = Int
  where 3600 <= it <= 86_400 and 86_400 % it == 0, "must be from 3600 to 86400, and divide 86400"

// Visits each second from the history's first row up to its last. The visitor also sees the mirror
// as it really was, which the firmware never does.
pub fn run<E>(
  history: History,
  seed: u64,
  bake_every: BakeInterval? = none,
  visit: fn(Second, Mirror) fails E,
) -> Tally {
  // No second is lost, and none is counted twice.
  claim if succeeds { result.seconds() == history.seconds() }

  // The firmware is stepped once a second, and each count is how often it gave that status.
  claim if succeeds {
    published().size == history.seconds() and result.is_count_of(published())
  }

  // The visitor is shown each of those seconds once, at its own time, as the firmware gave it.
  claim if succeeds { show.calls.size == history.seconds() }
  claim before show(second, _, _) {
    last Controller.step(_, sample, _) returned output
      and second.sample == sample
      and second.output == output
      and Controller.step.calls.size == show.calls.size + 1
      and second.time == history.rows[0].time + show.calls.size
  }

  // The clock calls for a bake at each multiple of the interval from 0:00, and at no other time.
  claim before Controller.step(_, _, chime) {
    (chime == :bake_time)
      == (bake_every is some(interval)
        and (history.rows[0].time + Controller.step.calls.size) % interval == 0)
  }

  // It gives notice exactly an hour before each of those times, unless that's one of them too.
  claim before Controller.step(_, _, chime) {
    (chime == :hour_to_go)
      == (chime != :bake_time
        and bake_every is some(interval)
        and (history.rows[0].time + Controller.step.calls.size + 3600) % interval == 0)
  }

  // A four-hour bake can't cost the clock a time. Whenever one is due, the next time is that very
  // second or at least 59 minutes away: the hour that's kept clear, less the minute that the bake
  // may wait for a freeze. That's ample for its 90 seconds and the 30 minutes after them.
  claim before Controller.step(stepped, _, _) {
    if bake_every is some(interval) and stepped.bake_age() is some(age) and age >= 4 * 3600 {
      past = (history.rows[0].time + Controller.step.calls.size) % interval
      past == 0 or interval - past >= 59 * 60
    }
  }

  rows = history.rows
  var rig = Mirror(rows[0].conditions.air_celsius, seed), firmware = Controller(), totals = Tally()
  for next in 1..rows.size {
    invariant totals.seconds() == rows[next - 1].time - rows[0].time
    invariant published().size == totals.seconds() and show.calls.size == totals.seconds()
    invariant totals.is_count_of(published())
    invariant is_next_bake_well_timed(firmware.bake_age(), rows[next - 1].time, bake_every)

    (from, to) = (rows[next - 1], rows[next])
    for time in from.time..to.time {
      invariant totals.seconds() == time - rows[0].time
      invariant published().size == totals.seconds() and show.calls.size == totals.seconds()
      invariant totals.is_count_of(published())
      invariant is_next_bake_well_timed(firmware.bake_age(), time, bake_every)

      conditions = weather.between(from, to, time)
      sample = rig.sample(conditions)
      output = firmware.step(sample, chime_at(time, bake_every))
      totals.count(output.status)
      show(Second { time, conditions, sample, output }, rig, visit)
      rig.advance(output.drive, conditions)
    }
  }

  totals
}

// Hourly times need no notice, since each one already starts any bake that a notice would.
fn chime_at(time: Time, bake_every: BakeInterval?) -> Chime {
  interval = bake_every else return :quiet
  to_go = interval - time % interval
  if to_go == interval {
    :bake_time
  } else if to_go == bake.notice_seconds {
    :hour_to_go
  } else {
    :quiet
  }
}

// This is what the notice achieves. Once the clock's next time is under an hour away, the four-hour
// bake is due either at that time or later, or else a full hour or more before it.
spec fn is_next_bake_well_timed(bake_age: Int?, time: Int, bake_every: BakeInterval?) -> Bool {
  (some(age), some(interval)) = (bake_age, bake_every) else return true
  next_time = time + interval - time % interval
  due = time - age + 4 * 3600
  if next_time - time < 3600 { due >= next_time or due <= next_time - 3600 } else { true }
}

// A claim can't name a callback's calls, so they all go through this.
fn show<E>(second: Second, rig: Mirror, visit: fn(Second, Mirror) fails E) { visit(second, rig) }

// What the firmware has said so far. Each step returns, so each call has a result.
spec fn published() -> [Status] {
  Controller.step.calls.map(call => call.result?.status else :settling)
}
