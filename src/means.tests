import ./firmware/vapor { Pressure }

// Each second has a pressure in micropascals, a humidity in tenths of a percent, and the air.
fn means_of(seconds: [(Pressure, Int, Temperature)]) -> Means {
  var sums = Sums()
  for (pressure, per_mille, air) in seconds { sums.add(Humidity { pressure, per_mille }, air) }
  sums.means()
}

test "the pressure and the percent are the means of the printed ones, and halves round up" {
  // These are printed as 1.001 and 1.000, though their own mean is only 1.00025.
  average = means_of([(1_000_500, 500, 0), (1_000_000, 501, 0)])
  expect average.pascals == 1.001 and average.percent == 50.1
}

// This many hundredths of a percent of saturation over ice.
fn over_ice(share: Int, air: Temperature) -> (Pressure, Int, Temperature) {
  (vapor.over_ice(air) * share / 10_000, 0, air)
}

test "each second is set against its own air, and may be over 100% of ice" {
  expect means_of([over_ice(5000, -1000), over_ice(17_000, -40_000)]).percent_over_ice == 110.0
}

test "over ice, neither a second's percent nor its pressure is rounded" {
  expect means_of([over_ice(8006, -5000), over_ice(8002, -5000)]).percent_over_ice == 80.0

  // The pressure that's printed is 1.000, which would be 92.6%.
  expect means_of([(999_500, 0, -60_000)]).percent_over_ice == 92.5
}

test "over ice, a mean of exactly a half rounds up" {
  // With this air, the mean can be 80.05% although neither second's share is a finite decimal.
  var air = -1
  while vapor.over_ice(air) % 3000 != 0 { air -= 1 }
  both = vapor.over_ice(air) * 1601 / 1000
  expect means_of([(100_000_000, 0, air), (both - 100_000_000, 0, air)]).percent_over_ice == 80.1
}

test "one second of air that isn't below zero leaves no percent over ice" {
  (cold, zero) = (over_ice(9000, -1), over_ice(9000, 0))
  expect means_of([cold, cold]).percent_over_ice == 90.0
  expect means_of([zero, cold]).percent_over_ice is none
  expect means_of([cold, zero]).percent_over_ice is none
}

fn with_pascals(pascals: Thousandths) -> Means {
  Means { pascals, percent: 0, percent_over_ice: none }
}

test "there's a frost point only under 611.2 Pa" {
  expect with_pascals(611.2).dew_point() == 0 and with_pascals(611.2).frost_point() is none
  expect with_pascals(611.199).frost_point()?.text() == "0.00"
}

test "a point of exactly a half rounds away from zero" {
  expect vapor.over_water(-27_125) == 66_869_000 and with_pascals(66.869).dew_point() == -27.13
}

// A curve is straight for each quarter of a degree. This is in 250ths of a micropascal, since the
// firmware's whole ones would show a half at 944.373 Pa, whose dew point is 6.15499999.
fn exactly(curve: fn(Temperature) -> Pressure, at: Temperature) -> Int {
  past = at.floor_mod(250)
  curve(at - past) * (250 - past) + curve(at - past + 250) * past
}

// The pressure lies between the curve's at the two halves around the point. It can only be equal to
// the one that's nearer zero.
fn is_nearest(point: Hundredths, pascals: Thousandths, curve: fn(Temperature) -> Pressure) -> Bool {
  (low, high) = (exactly(curve, point.units * 10 - 5), exactly(curve, point.units * 10 + 5))
  pressure = pascals.units * 1000 * 250
  (low < pressure or (low == pressure and point > 0))
    and (pressure < high or (pressure == high and point < 0))
}

test "at every pressure up to 1,300 Pa, each point is the nearest hundredth on its curve" {
  for millipascals in 1000..=1_300_000 {
    average = with_pascals(Thousandths.units(millipascals))
    expect is_nearest(average.dew_point(), average.pascals, vapor.over_water)
    if average.frost_point() is some(point) {
      expect is_nearest(point, average.pascals, vapor.over_ice)
    }
  }
}
