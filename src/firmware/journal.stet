// All that went into the firmware and came out of it, and the terms that claims use for that. Only
// proofs keep a journal. Its numbers are written out, so that they can't change with the code's.
import ./device { Sample }
import ./status { Status }

// One second.
pub data Entry { sample: Sample, status: Status }

// Five seconds of cleaning gave way to settling at this second. For the last 5 seconds the mirror
// was at least 75 degrees, and the beam stayed where it had been just before.
pub spec fn finishes_bake(journal: [Entry], at: Int) -> Bool {
  5 <= at < journal.size and journal[at].status is :settling and every i in at - 5..at {
    journal[i].status is :cleaning
      and is_hot_and_level(journal[i + 1].sample, journal[at - 5].sample.beam)
  }
}

pub spec fn is_hot_and_level(sample: Sample, beam: Int) -> Bool {
  sample.mirror is some(mirror)
    and mirror >= 75_000
    and sample.beam >= 10_000
    and beam - 200 <= sample.beam <= beam + 200
}

// This bake finished, and ever since, both sensors have worked and no other bake has begun.
pub spec fn is_undisturbed_since_bake(journal: [Entry], at: Int) -> Bool {
  finishes_bake(journal, at) and every i in at..journal.size { is_undisturbed(journal[i]) }
}

spec fn is_undisturbed(entry: Entry) -> Bool {
  entry.sample.mirror is not none and entry.sample.beam >= 10_000 and is_at_work(entry.status)
}

// Neither baking nor resting in a fault.
pub spec fn is_at_work(status: Status) -> Bool {
  status is :measuring(_) | :settling | :fault(:out_of_reach)
}

// Whether the clock's call for a bake is passed over, in the second that follows this journal. A
// bake is under way, or a fault is on or is just starting, or a bake finished under 30 minutes ago.
pub spec fn passes_over(journal: [Entry], sample: Sample) -> Bool {
  not (journal.last() is some(latest) and is_at_work(latest.status))
    or sample.mirror is none
    or sample.beam < 10_000
    or any at in journal.size - 1799..journal.size { finishes_bake(journal, at) }
}

// Whether the four-hour bake is moved to the second that follows this journal, if the clock's next
// time is then an hour away. It would be due within that hour, and no bake or fault is in the way.
pub spec fn moves_bake(journal: [Entry], sample: Sample) -> Bool {
  sample.mirror is not none and sample.beam >= 10_000 and any at in 0..journal.size {
    is_undisturbed_since_bake(journal, at) and journal.size < at + 4 * 3600 < journal.size + 3600
  }
}

// The oldest that a bake can be before the next begins. That's due after four hours, but waits for
// a freeze. The last freeze can begin one second earlier and take 60 seconds, and the bake begins
// in the second after it ends: four hours, less 1, plus 60, plus 1.
pub spec fn oldest_bake_age() -> Int { 4 * 3600 + 60 }
