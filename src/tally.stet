// Counts where the seconds went.
import ./firmware/phase { Label }
import ./firmware/status { Reading, Status }

pub type Tally {
  pub readonly dew: Size = 0,
  pub readonly frost: Size = 0,
  pub readonly doubtful: Size = 0,
  pub readonly settling: Size = 0,
  pub readonly cleaning: Size = 0,
  pub readonly fault: Size = 0,

  // A cleaning gap runs from the start of a bake to the next reading, or to a fault.
  pub readonly gaps: Size = 0,
  pub readonly longest_gap: Size = 0,
  current_gap: Size = 0,
}

pub fn Tally.new() -> Tally { Tally {} }

pub fn Tally.measuring(self) -> Int { @dew + @frost + @doubtful }

pub fn Tally.seconds(self) -> Int { @measuring() + @settling + @cleaning + @fault }

pub fn Tally.count(edit self, second: Status) {
  // The second goes to its own state, and to no other.
  claim @measuring() == (old self).measuring() + one_if(second is :measuring(_))
  claim @settling == old @settling + one_if(second is :settling)
  claim @cleaning == old @cleaning + one_if(second is :cleaning)
  claim @fault == old @fault + one_if(second is :fault(_))

  // A reading goes to its own label.
  claim @dew == old @dew + one_if(has_label(second, :dew))
  claim @frost == old @frost + one_if(has_label(second, :frost))
  claim @doubtful == old @doubtful + one_if(has_label(second, :doubtful))

  match second {
    :measuring(reading) => match reading.label {
      :dew => @dew += 1
      :frost => @frost += 1
      :doubtful => @doubtful += 1
    }
    :settling => @settling += 1
    :cleaning => @cleaning += 1
    :fault(_) => @fault += 1
  }

  is_in_gap = second is :cleaning or (second is :settling and @current_gap > 0)
  @current_gap = if is_in_gap { @current_gap + 1 } else { 0 }
  if @current_gap == 1 { @gaps += 1 }
  @longest_gap = max(@longest_gap, @current_gap)
}

// Each count is the number of these seconds that were in its state, or had its label.
pub spec fn Tally.is_count_of(self, seconds: [Status]) -> Bool {
  @measuring() == seconds.count(second => second is :measuring(_))
    and @settling == seconds.count(second => second is :settling)
    and @cleaning == seconds.count(second => second is :cleaning)
    and @fault == seconds.count(second => second is :fault(_))
    and @dew == seconds.count(second => has_label(second, :dew))
    and @frost == seconds.count(second => has_label(second, :frost))
    and @doubtful == seconds.count(second => has_label(second, :doubtful))
}

spec fn has_label(second: Status, label: Label) -> Bool {
  second is :measuring(reading) and reading.label == label
}

spec fn one_if(condition: Bool) -> Int {
  if condition { 1 } else { 0 }
}

test "a gap takes in the settling after its bake, and no other" {
  measuring = Status.measuring(Reading(:frost, -5000, 0))
  seconds: List<Status> = [
    :cleaning,
    :cleaning,
    :settling,
    measuring,
    :settling,
    :settling,
    :settling,
    :settling,
    :cleaning,
    :fault(:bake_failed),
    :settling,
  ]

  var tally = Tally()
  for second in seconds { tally.count(second) }
  expect tally == Tally { frost: 1, settling: 6, cleaning: 3, fault: 1, gaps: 2, longest_gap: 3 }
}
