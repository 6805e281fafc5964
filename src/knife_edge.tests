fn itu_formula(v: F64) -> F64 {
  if v <= -0.78 { return 0.0 }
  6.9 + 20.0 * (((v - 0.1) * (v - 0.1) + 1.0).sqrt() + v - 0.1).log10()
}

fn is_nearest_hundredth(v: F64) -> Bool {
  (F64(loss(v)) / 100.0 - itu_formula(v)).abs() <= 0.005001
}

test "well-known losses" {
  expect loss(-0.78) == 0
  expect loss(0.0) == 603  // A grazing path loses half its field.
  expect loss(1.0) == 1393
  expect loss(2.4) == 2054
}

test "the loss is the formula's, to the nearest hundredth of a decibel" {
  for i in -2000..10_000 { expect is_nearest_hundredth(F64(i) / 1000.0) }
  for i in 0..=1030 { expect is_nearest_hundredth(F64(10).pow(F64(i) / 100.0)) }
}

test "the ends of the range" {
  expect loss(-F64.infinity()) == 0
  expect loss(F64.infinity()) == max_loss
}

test "the loss doesn't dip from one float to the next" {
  for start in thresholds { expect loss(start.nextafter(-1.0)) + 1 == loss(start) }
}
