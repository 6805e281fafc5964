expect to_float(0, 7) == 0.0
expect to_float(7, 2) == 3.5
expect to_float(1, 1 << 60) == F64(2).powi(-60)
expect to_float(i128(max_quotient) * (1 << 60), 1 << 60) == F64(max_quotient)

test "it's as good as dividing floats, to 62 binary places" (
  whole: u32,
  remainder: u64,
  divisor: Divisor,
) {
  dividend = i128(whole) * divisor + i128(remainder) % divisor
  expected = F64(dividend) / F64(divisor)
  expect (to_float(dividend, divisor) - expected).abs() <= 1e-15 * expected + 1.0 / F64(unit)
}
