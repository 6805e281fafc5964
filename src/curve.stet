// The earth's curve, which lowers whatever is far from the transmitter.
//
// This is a part of terrain, and not a module, since only terrain can give a Profile its K.
part of terrain

// The earth's effective radius, in hundredths of its real one.
pub type KHundredths = Int where 10 <= it <= 10_000

const earth_radius = 6_371_000  // metres
const max_drop = 1_000_000      // centimetres

// The same ground on a round earth. Returns none if its last sample would be lowered too far.
pub fn Profile.curved(take self, k_factor: KHundredths) -> Profile? {
  claim (result is none) == (exact_drop(@length_in_metres(), 1, k_factor) > stated_max_drop)
  claim if result is some(round) {
    (round.heights, round.spacing, round.stride) == (@heights, @spacing, @stride)
      and round.k_factor == k_factor
  }

  proof drop_ignores_the_unit(@length_in_metres(), @stride, k_factor)
  if drop_at(@last_x(), @spacing, @stride, k_factor) > max_drop { return none }
  Profile { ..self, k_factor }
}

// x² / 2KR in centimetres, with a half rounded up. A tick needn't be a whole number of metres, so
// the stride goes into the divisor, and nothing is rounded until the end.
fn drop_at(x: X, spacing: Spacing, stride: Stride, k_factor: KHundredths) -> i128 {
  claim result == exact_drop(x * spacing, stride, k_factor)

  distance = i128(x) * spacing
  divisor = i128(stride) * stride * k_factor * (2 * earth_radius)

  // One 100 gives centimetres, and the other makes up for K being in hundredths.
  (2 * 100 * 100 * distance * distance + divisor) / (2 * divisor)
}

// Where a point counts as being when edges are worked out. Nothing else allows for the curve.
pub fn Profile.lowered(self, point: Point) -> Point {
  proved require point.x <= @last_x(), point.y >= lowest_ground

  claim result.x == point.x and result.y == point.y - @drop(point.x)

  k_factor = @k_factor else return point
  proof drop_grows(point.x * @spacing, @last_x() * @spacing, @stride, k_factor)
  Point { x: point.x, y: point.y - Int(drop_at(point.x, @spacing, @stride, k_factor)) }
}

// The rest of this file is the rule as NOTES.md gives it, and what follows from that. It has its
// own constants, so that a slip in the code's would fail the proof.

const stated_radius = 6_371_000       // metres
const stated_max_drop = 10_000 * 100  // centimetres

// How far the curve lowers what's at a tick, in centimetres.
pub spec fn Profile.drop(self, x: Int) -> Int {
  k = @k_factor else return 0
  exact_drop(x * @spacing, @stride, k)
}

// In centimetres, at `distance / parts` metres, with a half rounded up.
spec fn exact_drop(distance: Int, parts: Stride, k: KHundredths) -> Int {
  (above, below) = (100 * distance * distance, drop_divisor(parts, k))
  above / below + if 2 * (above % below) >= below { 1 } else { 0 }
}

// 2KR in metres, times the square of `parts`.
spec fn drop_divisor(parts: Stride, k: KHundredths) -> Int {
  2 * k * (stated_radius / 100) * parts * parts  // K is in hundredths, and this division is exact.
}

proof fn drop_grows(near: Int, far: Int, parts: Stride, k: KHundredths) {
  require 0 <= near <= far

  claim 0 <= exact_drop(near, parts, k) <= exact_drop(far, parts, k)
}

proof fn drop_ignores_the_unit(metres: Int, parts: Stride, k: KHundredths) {
  claim exact_drop(metres * parts, parts, k) == exact_drop(metres, 1, k)

  common_factor_cancels(100 * metres * metres, drop_divisor(1, k), parts * parts)
}

proof fn common_factor_cancels(above: Int, below: Int, factor: Int) {
  require above >= 0, below > 0, factor > 0

  claim above * factor / (below * factor) == above / below
  claim above * factor % (below * factor) == above % below * factor
}

// But for rounding, what's on the way to a point drops less than the line to that point does.
pub proof fn curve_bulges_upward(profile: Profile, near: Int, far: Int) {
  require 0 <= near <= far

  claim (profile.drop(near) - 1) * far <= profile.drop(far) * near

  // Before rounding, the drop at tick x is `scale * x * x / unit` centimetres.
  if profile.k_factor is some(k) {
    (scale, unit) = (100 * profile.spacing * profile.spacing, drop_divisor(profile.stride, k))
    parabola_is_under_chord(near, far, profile.drop(near), profile.drop(far), scale, unit)
  }
}

// `a` and `b` are the parabola's values at `near` and `far`, each to within a half.
proof fn parabola_is_under_chord(near: Int, far: Int, a: Int, b: Int, scale: Int, unit: Int) {
  require 0 <= near <= far, scale > 0, unit > 0
  require (2 * a - 1) * unit <= 2 * scale * near * near, 2 * scale * far * far < (2 * b + 1) * unit

  claim (a - 1) * far <= b * near

  prove (2 * a - 1) * unit * far <= 2 * scale * near * near * far
  prove 2 * scale * far * far * near <= (2 * b + 1) * unit * near
}
