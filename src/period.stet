// One period of a regular series, which keeps only counts and sums of its seconds.
import ./decimals { Hundredths, divide_rounded, is_rounded }
import ./firmware/status { Humidity }
import ./means { Means, Sums }
import ./station { Second }
import ./tally { Tally }
import ./weather { Time }

pub type Length = Int
  where 60 <= it <= 86_400 and 86_400 % it == 0, "must be from 60 to 86400, and divide 86400"

// The percent of a period that has to be good seconds.
pub type Cover = Int where 1 <= it <= 100

// Either there were enough good seconds, or this is what took the most of the period.
pub type Flag = ok | partial | fault | cleaning | doubtful | settling

pub type Period {
  pub readonly start: Time,
  pub readonly length: Length,
  pub readonly counts: Tally = Tally(),
  air_sum: Int = 0,
  good: Sums = Sums(),
  pub readonly seconds: ProofOnly<List<Second>> = proof_only([]),
}
  // It holds its own seconds and no others, each in the count for its label or state.
  claim @start % @length == 0
  claim every second in @seconds { @start <= second.time < @start + @length }
  claim @counts.seconds() == @seconds.size
  claim @counts.is_count_of(@seconds.map(second => second.output.status))

  // The sums are of just those seconds, and of just the good ones for the humidity.
  claim @air_sum == @seconds.sum(second => second.sample.air)
  claim @good.seconds == @counts.dew + @counts.frost
  claim @good.millipascals == @seconds.sum(good_millipascals)
  claim @good.per_mille == @seconds.sum(good_per_mille)
  claim (@good.parts_over_ice is none) == @seconds.any(is_good_in_thaw)

spec fn good_humidity(second: Second) -> Humidity? {
  :measuring(reading) = second.output.status else return none
  if reading.label is :dew | :frost { reading.humidity } else { none }
}

spec fn good_millipascals(second: Second) -> Int {
  if good_humidity(second) is some(humidity) { (humidity.pressure + 500) / 1000 } else { 0 }
}

spec fn good_per_mille(second: Second) -> Int { good_humidity(second)?.per_mille else 0 }

spec fn is_good_in_thaw(second: Second) -> Bool {
  good_humidity(second) is not none and second.sample.air >= 0
}

// The period that this time is in, with no seconds yet.
pub fn Period.around(time: Time, length: Length) -> Period {
  claim result.start <= time < result.end() and result.length == length and result.seconds == []

  Period { start: time - time % length, length }
}

pub fn Period.end(self) -> Int { @start + @length }

pub fn Period.add(edit self, second: Second) {
  require @start <= second.time < @end()
  claim identical(@seconds, old @seconds + [second])

  @seconds = proof_only(@seconds + [second])
  @counts.count(second.output.status)
  @air_sum += second.sample.air
  if second.output.status is :measuring(reading) and reading.label != :doubtful {
    @good.add(reading.humidity else panic("dew and frost have a humidity"), second.sample.air)
  }
}

pub fn Period.air_celsius(self) -> Hundredths {
  claim is_rounded(result.units, @seconds.sum(second => second.sample.air), 10 * @seconds.size)

  Hundredths.units(divide_rounded(@air_sum, 10 * @counts.seconds()))
}

fn Period.is_covered(self, cover: Cover) -> Bool { 100 * @good.seconds >= cover * @length }

pub fn Period.humidity(self, cover: Cover) -> Means? {
  spec good = @counts.dew + @counts.frost

  // A few minutes never pass for an hour, however little of the hour the run took in.
  claim (result is not none) == (100 * good >= cover * @length)
  claim if result is some(average) {
    is_rounded(average.pascals.units, @seconds.sum(good_millipascals), good)
      and is_rounded(average.percent.units, @seconds.sum(good_per_mille), good)
      and (average.percent_over_ice is none) == @seconds.any(is_good_in_thaw)
  }

  if @is_covered(cover) { @good.means() } else { none }
}

pub fn Period.flag(self, cover: Cover) -> Flag {
  claim (result == :ok) == (@humidity(cover) is not none)

  // Nothing else took more seconds, and nothing that's listed earlier took as many.
  claim every other: Flag {
    if result != :ok and other != :ok {
      @taken_by(other) < @taken_by(result)
        or (@taken_by(other) == @taken_by(result) and Int(result) <= Int(other))
    }
  }

  if @is_covered(cover) { return :ok }

  outside = @length - @counts.seconds()
  most = max(max(outside, @counts.fault), max(@counts.cleaning, @counts.doubtful))
  if @counts.settling > most { return :settling }
  if outside == most { return :partial }
  if @counts.fault == most { return :fault }
  if @counts.cleaning == most { :cleaning } else { :doubtful }
}

spec fn Period.taken_by(self, flag: Flag) -> Int {
  match flag {
    :ok => @counts.dew + @counts.frost
    :partial => @length - @seconds.size
    :fault => @counts.fault
    :cleaning => @counts.cleaning
    :doubtful => @counts.doubtful
    :settling => @counts.settling
  }
}
