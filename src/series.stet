// Cuts a run into periods of equal length.
import ./period { Length, Period }
import ./station
import ./weather { History }

// Visits each period that has any of the run's seconds, as soon as it's over.
pub fn run<E>(history: History, seed: u64, length: Length, visit: fn(Period) fails E) {
  var current = Period.around(history.rows[0].time, length)
  _ = station.run(history, seed, (second, _) => {
    if second.time == current.end() {
      visit(current)
      current = Period.around(second.time, length)
    }

    current.add(second)
  })

  visit(current)
}
