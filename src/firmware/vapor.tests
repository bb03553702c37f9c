fn is_near(pressure: Pressure, pascals: F64, share: F64) -> Bool {
  (F64(pressure) / 1e6 / pascals - 1.0).abs() < share
}

// These come from reference tables, which the Magnus formula follows to about 0.3%.
test "the curves match published pressures" {
  for (celsius, pascals) in [(-10, 286.5), (0, 611.2), (20, 2339.3), (40, 7384.9)] {
    expect is_near(over_water(celsius * 1000), pascals, 0.004)
  }

  for (celsius, pascals) in [(-60, 1.081), (-40, 12.84), (-20, 103.24), (0, 611.15)] {
    expect is_near(over_ice(celsius * 1000), pascals, 0.004)
  }
}

test "at every temperature, fixed point follows the formula and can be inverted" {
  for temperature in -100_000..=100_000 {
    celsius = F64(temperature) / 1000.0
    (water, ice) = (over_water(temperature), over_ice(temperature))
    expect is_near(water, 611.2 * (17.62 * celsius / (243.12 + celsius)).exp(), 0.0015)
    expect is_near(ice, 611.2 * (22.46 * celsius / (272.62 + celsius)).exp(), 0.0015)
    expect (dew_point(water) - temperature).abs() <= 4
    expect (frost_point(ice) - temperature).abs() <= 4
  }
}

test "warmer air never holds less, and below freezing ice always holds less than water" {
  for temperature in -100_000..100_000 {
    expect over_water(temperature) <= over_water(temperature + 1)
    expect over_ice(temperature) <= over_ice(temperature + 1)
    if temperature < 0 { expect over_ice(temperature) < over_water(temperature) }
  }
}

test "a pressure off the scale gives the nearer end" {
  expect dew_point(-5) == -100_000 and frost_point(Int.max_value()) == 100_000
}
