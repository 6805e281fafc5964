// The terrain profile: telling ground from air, and allowing for the earth's curve.
import ./geometry { Point, Ray, X, Y, max_x }

// In centimetres. This covers the earth, and refuses the -32768 that marks a gap in elevation data.
pub type Height = Int where -1_000_000 <= it <= 1_000_000
pub type Spacing = Int where 1 <= it <= 1_000_000  // metres

// The earth's effective radius, in hundredths of its real one.
pub type KFactor = Int where 10 <= it <= 10_000

const earth_radius = 6_371_000  // metres
const max_drop = 1_000_000      // centimetres
pub const max_samples = max_x + 1

pub type Heights = List<Height> where 2 <= it.size <= max_samples

// The ground runs straight from each sample to the next.
pub type Profile {
  pub readonly heights: Heights,
  pub readonly spacing: Spacing,
  pub readonly stride: Stride,
  pub readonly k_factor: KFactor?,  // none for a flat earth
}
  // A tick is at most a 500,000th of the length, however few the samples are.
  claim 500_000 <= (@heights.size - 1) * @stride <= max_x
  claim if @k_factor is some(k) { drop_at(@last_x(), @spacing, @stride, k) <= max_drop }

type Stride = Int where 1 <= it <= max_x  // ticks from one sample to the next

pub fn Profile.new(take heights: Heights, spacing: Spacing) -> Profile {
  claim result.heights == heights and result.spacing == spacing and result.k_factor is none

  stride = max_x / (heights.size - 1)
  Profile { heights, spacing, stride, k_factor: none }
}

// The same ground on a round earth. Returns none if its last sample would be lowered too far.
pub fn Profile.curved(take self, k_factor: KFactor) -> Profile? {
  claim (result is none) == (exact_drop(@length_in_metres(), 1, k_factor) > 1_000_000)
  claim if result is some(round) {
    (round.heights, round.spacing, round.stride) == (@heights, @spacing, @stride)
      and round.k_factor == k_factor
  }

  proof drop_ignores_the_unit(@length_in_metres(), @stride, k_factor)
  if drop_at(@last_x(), @spacing, @stride, k_factor) > max_drop { return none }
  Profile { ..self, k_factor }
}

// x² / 2KR in centimetres, with a half rounded up. A tick needn't be a whole number of metres, so
// the stride goes into the divisor, and nothing is rounded until the end.
fn drop_at(x: X, spacing: Spacing, stride: Stride, k_factor: KFactor) -> i128 {
  claim result == exact_drop(x * spacing, stride, k_factor)

  distance = i128(x) * spacing
  divisor = i128(stride) * stride * k_factor * (2 * earth_radius)
  (2 * 100 * 100 * distance * distance + divisor) / (2 * divisor)
}

// Where a point counts as being when edges are worked out. Nothing else allows for the curve.
pub fn Profile.lowered(self, point: Point) -> Point {
  proved require point.x <= @last_x(), point.y >= -1_000_000

  claim result.x == point.x and result.y == point.y - @drop(point.x)

  k_factor = @k_factor else return point
  proof drop_grows(point.x * @spacing, @last_x() * @spacing, @stride, k_factor)
  Point { x: point.x, y: point.y - Int(drop_at(point.x, @spacing, @stride, k_factor)) }
}

pub fn Profile.sample(self, index: Int) -> Point {
  Point { x: index * @stride, y: @heights[index] }
}

pub fn Profile.last_x(self) -> X { (@heights.size - 1) * @stride }
pub fn Profile.length_in_metres(self) -> Int { (@heights.size - 1) * @spacing }
pub fn Profile.metres(self, ticks: Int) -> F64 { F64(ticks) * F64(@spacing) / F64(@stride) }

// The piece of ground that's under x.
pub fn Profile.slope_at(self, x: X) -> Ray {
  index = min(x / @stride, @heights.size - 2)
  Ray { from: @sample(index), to: @sample(index + 1) }
}

// A point that's exactly on the ground isn't below it.
pub fn Profile.is_below_ground(self, point: Point) -> Bool {
  // Between any two samples, the ground's height is their average, weighted by nearness.
  claim every i in 0..@heights.size - 1 {
    past = point.x - i * @stride
    if 0 <= past <= @stride {
      result == (point.y * @stride < @heights[i] * (@stride - past) + @heights[i + 1] * past)
    }
  }

  @slope_at(point.x).rise(point) < 0
}

// The tick that's nearest to a distance in metres.
pub fn Profile.x_at(self, distance: Int) -> X {
  require 0 <= distance <= @length_in_metres()

  claim result <= @last_x()
  claim -@spacing <= 2 * (result * @spacing - distance * @stride) <= @spacing

  (2 * distance * @stride + @spacing) / (2 * @spacing)
}

// The ground's height, rounded up to the centimetre so that a point there is in the air.
pub fn Profile.ground_at(self, x: X) -> Height {
  require x <= @last_x()

  claim every y: Y { @is_below_ground(Point { x, y }) == (y < result) }

  Ray { from, to } = @slope_at(x)
  from.y + ((to.y - from.y) * (x - from.x)).ceil_div(@stride)
}

// So a point in the air has room to be lowered.
pub proof fn air_is_within_range(profile: Profile, point: Point) {
  require point.x <= profile.last_x(), not profile.is_below_ground(point)

  claim point.y >= -1_000_000
}

// How far the curve lowers what's at a tick, in centimetres.
pub spec fn Profile.drop(self, x: Int) -> Int {
  k = @k_factor else return 0
  exact_drop(x * @spacing, @stride, k)
}

// The rule as NOTES.md gives it, at `distance / parts` metres and with K in hundredths.
spec fn exact_drop(distance: Int, parts: Stride, k: KFactor) -> Int {
  (above, below) = (100 * distance * distance, 2 * k * 63_710 * parts * parts)
  above / below + if 2 * (above % below) >= below { 1 } else { 0 }
}

proof fn drop_grows(near: Int, far: Int, parts: Stride, k: KFactor) {
  require 0 <= near <= far

  claim 0 <= exact_drop(near, parts, k) <= exact_drop(far, parts, k)
}

proof fn drop_ignores_the_unit(metres: Int, parts: Stride, k: KFactor) {
  claim exact_drop(metres * parts, parts, k) == exact_drop(metres, 1, k)
}

// But for rounding, what's on the way to a point drops less than the line to that point does.
pub proof fn curve_bulges_upward(profile: Profile, near: Int, far: Int) {
  require 0 <= near <= far

  claim (profile.drop(near) - 1) * far <= profile.drop(far) * near

  if profile.k_factor is some(k) {
    parabola_is_under_chord(
      near,
      far,
      profile.drop(near),
      profile.drop(far),
      10 * profile.spacing * profile.spacing,
      6371 * k * profile.stride * profile.stride,
    )
  }
}

proof fn parabola_is_under_chord(near: Int, far: Int, a: Int, b: Int, scale: Int, unit: Int) {
  require 0 <= near <= far, scale > 0, unit > 0
  require (2 * a - 1) * unit <= scale * near * near, scale * far * far < (2 * b + 1) * unit

  claim (a - 1) * far <= b * near

  prove (2 * a - 1) * unit * far <= scale * near * near * far
  prove scale * far * far * near <= (2 * b + 1) * unit * near
}
