expect [1.33, 0.004, 0.006, -0.006, 0.125, -0.125].map(of) == [133, 0, 1, -1, 13, -13]
expect checked_of(1e300) is none

test "a count reads back the same from its float" (count: i32) {
  expect of(to_float(count)) == count
}
