// Averages the humidity of some readings, each with equal weight.
import ./decimals { Hundredths, Tenths, Thousandths, divide_rounded }
import ./firmware/device { Temperature }
import ./firmware/status { Humidity }
import ./firmware/vapor

// Saturation over ice is added up in this many parts, so that only the mean's rounding shows.
const parts_per_mille: i128 = 1_000_000_000_000_000

// Water and ice hold this much vapor at 0 degrees.
const melting_pascals: Thousandths = 611.2

pub type Sums {
  pub readonly seconds: Size = 0,
  pub readonly millipascals: Int = 0,
  pub readonly per_mille: Int = 0,
  pub readonly parts_over_ice: i128? = 0,  // This is none once the air hasn't been below zero.
}

pub data Means { pascals: Thousandths, percent: Tenths, percent_over_ice: Tenths? }

pub fn Sums.new() -> Sums { Sums {} }

pub fn Sums.add(edit self, humidity: Humidity, air: Temperature) {
  @seconds += 1
  @millipascals += humidity.millipascals()
  @per_mille += humidity.per_mille
  @parts_over_ice = if air < 0 and @parts_over_ice is some(so_far) {
    so_far + parts_of_ice_saturation(humidity, air)
  } else {
    none
  }
}

// This rounds up, so that a mean of exactly a half can't fall just short of it.
fn parts_of_ice_saturation(humidity: Humidity, air: Temperature) -> i128 {
  saturated = vapor.over_ice(air)
  (1000 * parts_per_mille * humidity.pressure + saturated - 1) / saturated
}

pub fn Sums.means(self) -> Means {
  require @seconds > 0

  Means {
    pascals: Thousandths.units(divide_rounded(@millipascals, @seconds)),
    percent: Tenths.units(divide_rounded(@per_mille, @seconds)),
    percent_over_ice: @parts_over_ice.map(parts => {
      Tenths.units(divide_rounded(parts, parts_per_mille * @seconds))
    }),
  }
}

pub fn Means.dew_point(self) -> Hundredths {
  pressure = @pascals.units * 1000
  floor = vapor.dew_point(pressure)
  round_point(floor, is_exact: vapor.over_water(floor) == pressure)
}

pub fn Means.frost_point(self) -> Hundredths? {
  if @pascals >= melting_pascals { return none }
  pressure = @pascals.units * 1000
  floor = vapor.frost_point(pressure)
  round_point(floor, is_exact: vapor.over_ice(floor) == pressure)
}

// The firmware rounds a point down to a thousandth. Rounding that again would take -1.0047 by way
// of -1.005 to -1.01, so an inexact one is taken from the middle of its thousandth.
fn round_point(floor: Temperature, is_exact: Bool) -> Hundredths {
  Hundredths.units(divide_rounded(if is_exact { 2 * floor } else { 2 * floor + 1 }, 20))
}
