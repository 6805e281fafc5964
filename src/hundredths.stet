// Heights, losses, fields, K and the reported v are all counted in whole hundredths, so that they
// add and compare exactly. A height's hundredths are centimetres.

// The nearest count of hundredths. Returns none if that doesn't fit in an Int.
pub fn checked_of(number: F64) -> Int? { (number * 100.0).round().to_int() }

// For a number whose range has been checked, or that's worked out from such numbers.
pub fn of(number: F64) -> Int {
  checked_of(number) else panic("the inputs' ranges keep every figure finite")
}

pub fn to_float(count: Int) -> F64 { F64(count) / 100.0 }
