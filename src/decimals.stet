// The numbers that are printed.
pub type Tenths = Decimal(1)
pub type Hundredths = Decimal(2)
pub type Thousandths = Decimal(3)

// Halves round away from zero.
pub fn divide_rounded(total: i128, divisor: i128) -> Int {
  require divisor > 0
  claim is_rounded(result, total, divisor)

  half = divisor / 2
  Int((if total < 0 { total - half } else { total + half }) / divisor)
}

// This is the nearest whole number to the quotient, or of two, the one that's further from zero.
pub spec fn is_rounded(nearest: Int, total: Int, divisor: Int) -> Bool {
  twice_error = 2 * (nearest * divisor - total)
  if total < 0 { -divisor <= twice_error < divisor } else { -divisor < twice_error <= divisor }
}

expect [-15, -14, -4, 0, 4, 14, 15].map(total => divide_rounded(total, 10))
  == [-2, -1, 0, 0, 0, 1, 2]

expect [-2, -1, 1, 2].map(total => divide_rounded(total, 3)) == [-1, 0, 0, 1]
