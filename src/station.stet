// Wires the firmware to the simulated mirror, and runs them through a weather history.
import ./firmware/controller { Controller, Output }
import ./firmware/device { Sample }
import ./mirror { Mirror }
import ./tally { Tally }
import ./weather { Conditions, History, Time }

pub data Second { time: Time, conditions: Conditions, sample: Sample, output: Output }

// Visits each second from the history's first row up to its last. The visitor also sees the mirror
// as it really was, which the firmware never does.
pub fn run<E>(history: History, seed: u64, visit: fn(Second, Mirror) fails E) -> Tally {
  // No second is lost, and none is counted twice.
  claim if succeeds { result.seconds() == history.seconds() }

  rows = history.rows
  var rig = Mirror(rows[0].conditions.air_celsius, seed), firmware = Controller(), totals = Tally()
  for next in 1..rows.size {
    invariant totals.seconds() == rows[next - 1].time - rows[0].time

    (from, to) = (rows[next - 1], rows[next])
    for time in from.time..to.time {
      invariant totals.seconds() == time - rows[0].time

      conditions = weather.between(from, to, time)
      sample = rig.sample(conditions)
      output = firmware.step(sample)
      totals.count(output.status)
      visit(Second { time, conditions, sample, output }, rig)
      rig.advance(output.drive, conditions)
    }
  }

  totals
}
