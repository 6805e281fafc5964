test "the ground runs straight between samples" {
  profile = Profile([0, 1000, 400], 30)
  expect profile.length_in_metres() == 60
  expect profile.metres(profile.last_x()) == 60.0
  for (x, ground) in [(0, 0), (250_000, 500), (500_000, 1000), (750_000, 700), (1_000_000, 400)] {
    expect profile.is_below_ground(Point { x, y: ground - 1 })
    expect not profile.is_below_ground(Point { x, y: ground })
  }
}

test "a distance is rounded to the nearest tick" {
  profile = Profile([0, 0, 0], 750_000)  // A tick is 1.5 m.
  expect [0, 1, 2, 3, 4, 1_500_000].map(distance => Int(profile.x_at(distance)))
    == [0, 1, 1, 2, 3, 1_000_000]
}

test "ground between samples is rounded up, even below sea level" {
  profile = Profile([0, 10, -10], 30)
  expect [0, 1, 50_000, 500_000, 500_001, 999_999, 1_000_000].map(x => Int(profile.ground_at(x)))
    == [0, 1, 1, 10, 10, -9, -10]
}
