// The terrain profile, and telling ground from air.
part curve

import ./geometry { Point, Ray, X, Y, max_x }

// In centimetres. This covers the earth, and refuses the -32768 that marks a gap in elevation data.
const lowest_ground = -1_000_000
const highest_ground = 1_000_000

pub type Height = Int where lowest_ground <= it <= highest_ground
pub type Spacing = Int where 1 <= it <= 1_000_000  // metres

pub const max_samples = max_x + 1

pub type Heights = List<Height> where 2 <= it.size <= max_samples

// The ground runs straight from each sample to the next.
pub type Profile {
  pub readonly heights: Heights,
  pub readonly spacing: Spacing,
  pub readonly stride: Stride,
  pub readonly k_factor: KHundredths?,  // none for a flat earth
}
  // A tick is at most a 500,000th of the length, however few the samples are.
  claim 500_000 <= (@heights.size - 1) * @stride <= max_x
  claim if @k_factor is some(k) { drop_at(@last_x(), @spacing, @stride, k) <= max_drop }

type Stride = Int where 1 <= it <= max_x  // ticks from one sample to the next

pub fn Profile.new(take heights: Heights, spacing: Spacing) -> Profile {
  claim result.heights == heights and result.spacing == spacing and result.k_factor is none

  stride = max_x / (heights.size - 1)
  Profile { heights, spacing, stride, k_factor: none }
}

pub fn Profile.sample(self, index: Int) -> Point {
  Point { x: index * @stride, y: @heights[index] }
}

pub fn Profile.last_x(self) -> X { (@heights.size - 1) * @stride }
pub fn Profile.length_in_metres(self) -> Int { (@heights.size - 1) * @spacing }
pub fn Profile.metres(self, ticks: Int) -> F64 { F64(ticks) * F64(@spacing) / F64(@stride) }

// The piece of ground that's under x.
pub fn Profile.slope_at(self, x: X) -> Ray {
  index = min(x / @stride, @heights.size - 2)
  Ray { from: @sample(index), to: @sample(index + 1) }
}

// A point that's exactly on the ground isn't below it.
pub fn Profile.is_below_ground(self, point: Point) -> Bool {
  // Between any two samples, the ground's height is their average, weighted by nearness.
  claim every i in 0..@heights.size - 1 {
    past = point.x - i * @stride
    if 0 <= past <= @stride {
      result == (point.y * @stride < @heights[i] * (@stride - past) + @heights[i + 1] * past)
    }
  }

  @slope_at(point.x).rise(point) < 0
}

// The tick that's nearest to a distance in metres.
pub fn Profile.x_at(self, distance: Int) -> X {
  require 0 <= distance <= @length_in_metres()

  claim result <= @last_x()
  claim -@spacing <= 2 * (result * @spacing - distance * @stride) <= @spacing

  (2 * distance * @stride + @spacing) / (2 * @spacing)
}

// The ground's height, rounded up to the centimetre so that a point there is in the air.
pub fn Profile.ground_at(self, x: X) -> Height {
  require x <= @last_x()

  claim every y: Y { @is_below_ground(Point { x, y }) == (y < result) }

  Ray { from, to } = @slope_at(x)
  from.y + ((to.y - from.y) * (x - from.x)).ceil_div(@stride)
}

// So a point in the air has room to be lowered.
pub proof fn air_is_within_range(profile: Profile, point: Point) {
  require point.x <= profile.last_x(), not profile.is_below_ground(point)

  claim point.y >= lowest_ground
}
