import ./geometry { Point, X }
import ./helpers { curved }
import ./terrain { Height, KHundredths, Profile, Spacing }

fn level_ground(samples: Size, spacing: Spacing) -> Profile {
  Profile(List.filled(samples, Height(0)), spacing)
}

// In centimetres, at each sample.
fn drops(take flat: Profile, k_factor: KHundredths) -> List<Int>? {
  profile = try flat.curved(k_factor)
  List.filled_by(profile.heights.size, i => -profile.lowered(profile.sample(i)).y)
}

test "the curve lowers a sample by the square of its distance" {
  expect drops(level_ground(3, 25_000), 133) == [0, 3688, 14_752]
}

// At 6,371 m it's 31.855 m, and at three times that distance it's 286.695 m.
test "half a centimetre is rounded up" {
  expect drops(level_ground(4, 6371), 10) == [0, 3186, 12_742, 28_670]
}

test "a point between samples is lowered by its own distance" {
  profile = curved(level_ground(2, 50_000), 133)
  expect profile.lowered(Point { x: 500_000, y: 1000 }) == Point { x: 500_000, y: 1000 - 3688 }
}

test "a flat earth lowers nothing" (x: X, y: Height, spacing: Spacing) {
  expect level_ground(2, spacing).lowered(Point { x, y }) == Point { x, y }
}

// Before rounding, the first is 10,000.0044 m and the second is 10,000.0057 m.
test "the last sample may be lowered by 10,000.00 m, and no more" {
  expect drops(level_ground(2, 133_562), 14) == [0, 1_000_000]
  expect drops(level_ground(2, 225_761), 40) is none
  expect drops(level_ground(1_000_001, 1_000_000), each(10, 10_000)) is none
}
