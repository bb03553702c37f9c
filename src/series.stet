// Cuts a run into periods of equal length.
import ./period { Length, Period }
import ./station { BakeInterval, Second }
import ./weather { History }

// Visits each period that has any of the run's seconds, as soon as it's over.
pub fn run<E>(
  history: History,
  seed: u64,
  length: Length,
  bake_every: BakeInterval? = none,
  visit: fn(Period) fails E,
) {
  var series = Series { current: Period.around(history.rows[0].time, length) }
  _ = station.run(history, seed, bake_every, (second, _) => {
    if series.record(second) is some(finished) { visit(finished) }
  })

  visit(series.current)
}

type Series {
  current: Period,
  finished: ProofOnly<List<Period>> = proof_only([]),
  seconds: ProofOnly<List<Second>> = proof_only([]),
}
  // Each second is in exactly one period, and none is lost between two.
  claim identical(@finished.flat_map(earlier => earlier.seconds) + @current.seconds, @seconds)

  // No period is skipped or repeated.
  claim every index, earlier in @finished {
    earlier.length == @current.length
      and earlier.start == @current.start - (@finished.size - index) * @current.length
  }

// Returns the period before, if this second begins a new one.
fn Series.record(edit self, second: Second) -> Period? {
  require @current.start <= second.time <= @current.end()
  claim identical(@seconds, old @seconds + [second])
  claim identical(
    @finished,
    if result is some(ended) { old @finished + [ended] } else { old @finished },
  )

  var ended: Period? = none
  if second.time == @current.end() {
    @finished = proof_only(@finished + [@current])
    ended = replace(edit @current, Period.around(second.time, @current.length))
  }

  @current.add(second)
  @seconds = proof_only(@seconds + [second])
  ended
}
