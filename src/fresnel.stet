// How much a point of the ground blocks a ray.
//
// A point that's h above the ray, and d1 and d2 from its ends, has the Fresnel parameter
//
//     v = h sqrt(2 (d1 + d2) / (wavelength d1 d2))
//
// Along one ray, the wavelength and d1 + d2 are the same for every point. So points rank as
// h |h| / (d1 d2) does, which is a fraction of whole numbers and is compared with no rounding.
import ./geometry { Point, Ray, max_x, metres }

// These ranges keep the products in `exceeds` within an i128.
pub type Rise = Int where -12_000_000_000_000 <= it <= 12_000_000_000_000
pub type Spread = Int where 1 <= it <= max_x * max_x

pub data Blockage {
  rise: Rise,      // h (d1 + d2)
  spread: Spread,  // d1 d2
}

pub fn blockage(ray: Ray, point: Point) -> Blockage {
  require ray.spans(point)

  claim result.rise == scaled_height(ray, point) and result.spread == distance_product(ray, point)

  Blockage { rise: ray.rise(point), spread: (point.x - ray.from.x) * (ray.to.x - point.x) }
}

pub fn Blockage.exceeds(self, other: Blockage) -> Bool {
  claim result == (signed_square(@rise) * other.spread > signed_square(other.rise) * @spread)

  i128(@rise) * @rise.abs() * other.spread > i128(other.rise) * other.rise.abs() * @spread
}

// A blockage that no point exceeds, if it's on or under the level line from `near` to `far`.
pub fn ceiling(ray: Ray, near: Point, far: Point) -> Blockage {
  require ray.spans(near), ray.spans(far)

  claim never panics

  (a, b) = (blockage(ray, near), blockage(ray, far))
  rise = max(a.rise, b.rise)
  if rise >= 0 { return Blockage { rise, spread: min(a.spread, b.spread) } }
  Blockage { rise, spread: (far.x - ray.from.x) * (ray.to.x - near.x) }
}

// The point's Fresnel parameter. Both the tick and the wavelength are in metres.
pub fn parameter(ray: Ray, point: Point, tick: F64, wavelength: F64) -> F64 {
  require ray.spans(point)

  Blockage { rise, spread } = blockage(ray, point)
  span = F64(ray.to.x - ray.from.x)
  metres(rise) * (2.0 / (wavelength * tick * span * F64(spread))).sqrt()
}

// The rule that the search is proved against. It's written from the formula above, and calls none
// of the code. With h measured as the point's height less the ends' weighted average, it says that
// v at `a` is larger than v at `b`.
pub spec fn has_larger_parameter(ray: Ray, a: Point, b: Point) -> Bool {
  signed_square(scaled_height(ray, a)) * distance_product(ray, b)
    > signed_square(scaled_height(ray, b)) * distance_product(ray, a)
}

spec fn signed_square(n: Int) -> Int {
  if n < 0 { -n * n } else { n * n }
}

spec fn distance_product(ray: Ray, point: Point) -> Int {
  (point.x - ray.from.x) * (ray.to.x - point.x)
}

spec fn scaled_height(ray: Ray, point: Point) -> Int {
  d1 = point.x - ray.from.x
  d2 = ray.to.x - point.x
  point.y * (d1 + d2) - (ray.from.y * d2 + ray.to.y * d1)
}

pub proof fn exceeds_ranks_by_parameter(ray: Ray, a: Point, b: Point) {
  require ray.spans(a), ray.spans(b)

  claim blockage(ray, a).exceeds(blockage(ray, b)) == has_larger_parameter(ray, a, b)
}

pub proof fn ceiling_is_never_exceeded(ray: Ray, near: Point, far: Point, point: Point) {
  require ray.spans(near),
    ray.spans(far),
    near.x <= point.x <= far.x,
    point.y <= near.y,
    near.y == far.y

  claim not blockage(ray, point).exceeds(ceiling(ray, near, far))

  (a, b) = (Int(ray.from.x), Int(ray.to.x))
  (here, limit) = (blockage(ray, point), ceiling(ray, near, far))

  // Along a level line the rise is linear, and the spread is a parabola that opens downward.
  rise_is_largest_at_a_corner(ray, near, far, point)
  parabola_bounds(a, near.x, point.x, far.x, b)
  smaller_fraction(here.rise, here.spread, limit.rise, limit.spread)
}

proof fn rise_is_largest_at_a_corner(ray: Ray, near: Point, far: Point, point: Point) {
  require ray.from.x < ray.to.x, near.x <= point.x <= far.x, point.y <= near.y, near.y == far.y

  claim scaled_height(ray, point) <= max(scaled_height(ray, near), scaled_height(ray, far))
}

proof fn parabola_bounds(a: Int, left: Int, x: Int, right: Int, b: Int) {
  require a < left <= x <= right < b

  claim (x - a) * (b - x) >= min((left - a) * (b - left), (right - a) * (b - right))
  claim (x - a) * (b - x) <= (right - a) * (b - left)
}

proof fn smaller_fraction(m: Int, p: Int, n: Int, q: Int) {
  require m <= n, p > 0, q > 0, if n >= 0 { p >= q } else { p <= q }

  claim signed_square(m) * q <= signed_square(n) * p
}
