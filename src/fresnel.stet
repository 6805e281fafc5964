// How much a point of the ground blocks a ray.
//
// A point that's h above the ray, and d1 and d2 from its ends, has the Fresnel parameter
//
//     v = h sqrt(2 (d1 + d2) / (wavelength d1 d2))
//
// Along one ray, the wavelength and d1 + d2 are the same for every point. So points rank as
// h |h| / (d1 d2) does, which is a fraction of whole numbers and is compared with no rounding.
import ./geometry { Point, Ray, max_x }
import ./quotient

// These ranges keep the products in `exceeds` within an i128.
pub type Rise = Int where -12_000_000_000_000 <= it <= 12_000_000_000_000
pub type Spread = Int where 1 <= it <= max_x * max_x

pub type Length = F64 where 1e-7 <= it <= 1e7  // metres, with room for any tick or wavelength

pub data Blockage {
  rise: Rise,      // h (d1 + d2)
  spread: Spread,  // d1 d2
}

pub fn blockage(ray: Ray, point: Point) -> Blockage {
  require ray.spans(point)

  claim result.rise == scaled_height(ray, point) and result.spread == distance_product(ray, point)

  Blockage { rise: ray.rise(point), spread: (point.x - ray.from.x) * (ray.to.x - point.x) }
}

pub fn Blockage.exceeds(self, other: Blockage) -> Bool {
  claim result == (signed_square(@rise) * other.spread > signed_square(other.rise) * @spread)

  i128(@rise) * @rise.abs() * other.spread > i128(other.rise) * other.rise.abs() * @spread
}

// A blockage that no point exceeds, if it's on or under the level line from `near` to `far`.
pub fn ceiling(ray: Ray, near: Point, far: Point) -> Blockage {
  require ray.spans(near), ray.spans(far)

  claim never panics

  (a, b) = (blockage(ray, near), blockage(ray, far))
  rise = max(a.rise, b.rise)
  if rise >= 0 { return Blockage { rise, spread: min(a.spread, b.spread) } }
  Blockage { rise, spread: (far.x - ray.from.x) * (ray.to.x - near.x) }
}

// The point's Fresnel parameter. Both the tick and the wavelength are in metres.
//
// All that depends on the point or the ray goes into one exact fraction before anything is rounded.
// Otherwise, of two points that nearly tie, the one that blocks more could get the smaller value.
pub fn parameter(ray: Ray, point: Point, tick: Length, wavelength: Length) -> F64 {
  require ray.spans(point)

  claim if scaled_height(ray, point) < 0 { result <= 0.0 } else { result >= 0.0 }

  Blockage { rise, spread } = blockage(ray, point)
  proof rise_is_bounded(ray, point)
  ratio = quotient.to_float(i128(rise) * rise, (ray.to.x - ray.from.x) * spread)
  size = (ratio * ratio_to_square(tick, wavelength)).sqrt()
  if rise < 0 { -size } else { size }
}

// What turns h^2 (d1 + d2) / (d1 d2), in square centimetres to a tick, into v^2.
fn ratio_to_square(tick: Length, wavelength: Length) -> F64 {
  claim 1e-20 <= result <= 1e20

  2.0 / (100.0 * 100.0 * wavelength * tick)
}

// The rule that the search is proved against. It's written from the formula above, and calls none
// of the code. With h measured as the point's height less the ends' weighted average, it says that
// v at `a` is larger than v at `b`.
pub spec fn has_larger_parameter(ray: Ray, a: Point, b: Point) -> Bool {
  signed_square(scaled_height(ray, a)) * distance_product(ray, b)
    > signed_square(scaled_height(ray, b)) * distance_product(ray, a)
}

// The same for points on two rays, whose lengths needn't be equal.
pub spec fn blocks_more(ray: Ray, point: Point, other_ray: Ray, other: Point) -> Bool {
  signed_square(scaled_height(ray, point)) * length_product(other_ray, other)
    > signed_square(scaled_height(other_ray, other)) * length_product(ray, point)
}

spec fn length_product(ray: Ray, point: Point) -> Int {
  (ray.to.x - ray.from.x) * distance_product(ray, point)
}

spec fn signed_square(n: Int) -> Int {
  if n < 0 { -n * n } else { n * n }
}

spec fn distance_product(ray: Ray, point: Point) -> Int {
  (point.x - ray.from.x) * (ray.to.x - point.x)
}

spec fn scaled_height(ray: Ray, point: Point) -> Int {
  d1 = point.x - ray.from.x
  d2 = ray.to.x - point.x
  point.y * (d1 + d2) - (ray.from.y * d2 + ray.to.y * d1)
}

pub proof fn exceeds_ranks_by_parameter(ray: Ray, a: Point, b: Point) {
  require ray.spans(a), ray.spans(b)

  claim blockage(ray, a).exceeds(blockage(ray, b)) == has_larger_parameter(ray, a, b)
}

pub proof fn rankings_agree_on_one_ray(ray: Ray, a: Point, b: Point) {
  require ray.spans(a), ray.spans(b)

  claim blocks_more(ray, a, ray, b) == has_larger_parameter(ray, a, b)
}

// Bending a path down to its main edge never brings it below another point. No point is inside the
// Fresnel ellipse that passes through that edge, and the bent path is made of the ellipse's chords.
pub proof fn stays_under_bent_path(ray: Ray, edge: Point, point: Point) {
  require ray.spans(edge), ray.spans(point)
  require scaled_height(ray, edge) <= 0, not has_larger_parameter(ray, point, edge)

  claim if point.x < edge.x { scaled_height(Ray { from: ray.from, to: edge }, point) <= 0 }
  claim if point.x > edge.x { scaled_height(Ray { from: edge, to: ray.to }, point) <= 0 }

  (m, n) = (scaled_height(ray, point), scaled_height(ray, edge))
  (a, b) = (Int(ray.from.x), Int(ray.to.x))
  if point.x < edge.x {
    chord_is_inside(m, point.x - a, b - point.x, n, edge.x - a, b - edge.x)
    prove scaled_height(Ray { from: ray.from, to: edge }, point) * (b - a)
      == m * (edge.x - a) - n * (point.x - a)
  } else if point.x > edge.x {
    chord_is_inside(m, b - point.x, point.x - a, n, b - edge.x, edge.x - a)
    prove scaled_height(Ray { from: edge, to: ray.to }, point) * (b - a)
      == m * (b - edge.x) - n * (b - point.x)
  }
}

// Heights m and n are at distances p and q from one end, and r and s from the other.
proof fn chord_is_inside(m: Int, p: Int, r: Int, n: Int, q: Int, s: Int) {
  require 0 < p < q, 0 < s < r, n <= 0
  require signed_square(m) * (q * s) <= signed_square(n) * (p * r)

  claim m * q <= n * p

  prove m * m * q * s >= n * n * p * s
  prove (m * q) * (m * q) >= (n * p) * (n * p)  // And neither m nor n is positive.
}

// Rounding never puts two parameters the wrong way round, and never splits a tie.
pub proof fn parameter_follows_ranking(
  ray: Ray,
  point: Point,
  other_ray: Ray,
  other: Point,
  tick: Length,
  wavelength: Length,
) {
  require ray.spans(point), other_ray.spans(other), not blocks_more(ray, point, other_ray, other)

  claim parameter(ray, point, tick, wavelength) <= parameter(other_ray, other, tick, wavelength)

  (m, p) = (scaled_height(ray, point), length_product(ray, point))
  (n, q) = (scaled_height(other_ray, other), length_product(other_ray, other))
  rise_is_bounded(ray, point)
  rise_is_bounded(other_ray, other)
  factor = ratio_to_square(tick, wavelength)
  (a, b) = (quotient.to_float(m * m, p), quotient.to_float(n * n, q))
  if m >= 0 {
    prove n >= 0
    quotient.keeps_order(m * m, p, n * n, q)
    root_keeps_order(a * factor, b * factor)
  } else if n < 0 {
    quotient.keeps_order(n * n, q, m * m, p)
    root_keeps_order(b * factor, a * factor)
  }
}

proof fn root_keeps_order(a: F64, b: F64) {
  require 0.0 <= a <= b

  claim a.sqrt() <= b.sqrt()
}

proof fn rise_is_bounded(ray: Ray, point: Point) {
  require ray.spans(point)

  claim scaled_height(ray, point) * scaled_height(ray, point)
    <= quotient.max_quotient * length_product(ray, point)
  claim 1 <= length_product(ray, point) <= 1 << 60

  (rise, span) = (scaled_height(ray, point), ray.to.x - ray.from.x)
  prove -6_000_000 * span <= rise <= 6_000_000 * span
  prove span <= 2 * distance_product(ray, point)  // One distance is at least half of the span.
}

pub proof fn ceiling_is_never_exceeded(ray: Ray, near: Point, far: Point, point: Point) {
  require ray.spans(near),
    ray.spans(far),
    near.x <= point.x <= far.x,
    point.y <= near.y,
    near.y == far.y

  claim not blockage(ray, point).exceeds(ceiling(ray, near, far))

  (a, b) = (Int(ray.from.x), Int(ray.to.x))
  (here, limit) = (blockage(ray, point), ceiling(ray, near, far))

  // Along a level line the rise is linear, and the spread is a parabola that opens downward.
  rise_is_largest_at_a_corner(ray, near, far, point)
  parabola_bounds(a, near.x, point.x, far.x, b)
  smaller_fraction(here.rise, here.spread, limit.rise, limit.spread)
}

proof fn rise_is_largest_at_a_corner(ray: Ray, near: Point, far: Point, point: Point) {
  require ray.from.x < ray.to.x, near.x <= point.x <= far.x, point.y <= near.y, near.y == far.y

  claim scaled_height(ray, point) <= max(scaled_height(ray, near), scaled_height(ray, far))
}

proof fn parabola_bounds(a: Int, left: Int, x: Int, right: Int, b: Int) {
  require a < left <= x <= right < b

  claim (x - a) * (b - x) >= min((left - a) * (b - left), (right - a) * (b - right))
  claim (x - a) * (b - x) <= (right - a) * (b - left)
}

proof fn smaller_fraction(m: Int, p: Int, n: Int, q: Int) {
  require m <= n, p > 0, q > 0, if n >= 0 { p >= q } else { p <= q }

  claim signed_square(m) * q <= signed_square(n) * p
}
