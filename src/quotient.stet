// Divides whole numbers into a float, in a way that keeps their order.
//
// `F64(n) / F64(d)` rounds three times, so it can put two close fractions the wrong way round. Here
// the exact quotient is cut off after 62 binary places, and only then rounded.

const unit = 1 << 62
pub const max_quotient = 1 << 50

pub type Divisor = Int where 1 <= it <= 1 << 60

pub fn to_float(dividend: i128, divisor: Divisor) -> F64 {
  proved require 0 <= dividend <= max_quotient * divisor

  claim 0.0 <= result <= 2e15

  whole = Int(dividend / divisor)
  places = Int(dividend % divisor * unit / divisor)
  F64(whole) + F64(places) / F64(unit)
}

pub proof fn keeps_order(m: i128, p: Divisor, n: i128, q: Divisor) {
  require 0 <= m <= max_quotient * p, 0 <= n <= max_quotient * q
  require m * q <= n * p

  claim to_float(m, p) <= to_float(n, q)

  (a, b) = (Int(m / p), Int(n / q))
  (x, y) = (Int(m % p * unit / p), Int(n % q * unit / q))
  division_keeps_order(m, p, n, q)
  prove 0 <= x <= unit and 0 <= y <= unit
  prove 0.0 <= F64(x) / F64(unit) <= 1.0
  prove 0.0 <= F64(y) / F64(unit) <= 1.0
  if a == b {
    prove m % p * q <= n % q * p
    division_keeps_order(m % p * unit, p, n % q * unit, q)
    prove x <= y
    prove F64(x) <= F64(y)
    prove F64(x) / F64(unit) <= F64(y) / F64(unit)
    sum_keeps_order(F64(a), F64(x) / F64(unit), F64(y) / F64(unit))
  } else {
    prove F64(a) + F64(x) / F64(unit) <= F64(a) + 1.0
    prove F64(a) + 1.0 <= F64(b)
    prove F64(b) <= F64(b) + F64(y) / F64(unit)
  }
}

proof fn division_keeps_order(m: Int, p: Int, n: Int, q: Int) {
  require m >= 0, n >= 0, p > 0, q > 0, m * q <= n * p

  claim m / p <= n / q

  prove m / p * p * q <= m * q
}

proof fn sum_keeps_order(whole: F64, x: F64, y: F64) {
  require 0.0 <= whole <= 2e15, 0.0 <= x <= y <= 1.0

  claim whole + x <= whole + y
}
