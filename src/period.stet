// One period of a regular series, which keeps only counts and sums of its seconds.
import ./decimals { Hundredths, divide_rounded }
import ./means { Means, Sums }
import ./station { Second }
import ./tally { Tally }
import ./weather { Time }

pub type Length = Int
  where 60 <= it <= 86_400 and 86_400 % it == 0, "must be from 60 to 86400, and divide 86400"

// The percent of a period that has to be good seconds.
pub type Cover = Int where 1 <= it <= 100

// Either there were enough good seconds, or this is what took the most of the period.
pub type Flag = ok | partial | fault | cleaning | doubtful | settling

pub type Period {
  pub readonly start: Time,
  pub readonly length: Length,
  pub readonly counts: Tally = Tally(),
  air_sum: Int = 0,
  good: Sums = Sums(),
}

// The period that this time is in, with no seconds yet.
pub fn Period.around(time: Time, length: Length) -> Period {
  Period { start: time - time % length, length }
}

pub fn Period.end(self) -> Int { @start + @length }

pub fn Period.add(edit self, second: Second) {
  @counts.count(second.output.status)
  @air_sum += second.sample.air
  if second.output.status is :measuring(reading) and reading.humidity is some(humidity) {
    @good.add(humidity, second.sample.air)
  }
}

pub fn Period.air_celsius(self) -> Hundredths {
  Hundredths.units(divide_rounded(@air_sum, 10 * @counts.seconds()))
}

fn Period.is_covered(self, cover: Cover) -> Bool { 100 * @good.seconds >= cover * @length }

pub fn Period.humidity(self, cover: Cover) -> Means? {
  if @is_covered(cover) { @good.means() } else { none }
}

pub fn Period.flag(self, cover: Cover) -> Flag {
  if @is_covered(cover) { return :ok }

  outside = @length - @counts.seconds()
  most = max(max(outside, @counts.fault), max(@counts.cleaning, @counts.doubtful))
  if @counts.settling > most { return :settling }
  if outside == most { return :partial }
  if @counts.fault == most { return :fault }
  if @counts.cleaning == most { :cleaning } else { :doubtful }
}
