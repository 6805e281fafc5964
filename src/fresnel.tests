import ./geometry { Y }

// The textbook's formula, in metres, with ticks of 2 cm and a wavelength of 30 cm.
fn textbook(ray: Ray, point: Point) -> F64 {
  d1 = F64(point.x - ray.from.x) * 0.02
  d2 = F64(ray.to.x - point.x) * 0.02
  h = (F64(point.y) - (F64(ray.from.y) * d2 + F64(ray.to.y) * d1) / (d1 + d2)) / 100.0
  h * (2.0 / 0.3 * (1.0 / d1 + 1.0 / d2)).sqrt()
}

test "a ridge 25 m above the middle of a 2 km path, at 900 MHz" {
  ray = Ray { from: Point { x: 0, y: 0 }, to: Point { x: 2000, y: 0 } }
  expect parameter(ray, Point { x: 1000, y: 2500 }, 1.0, 1.0 / 3.0).is_near(2.7386, 0.0001)
}

test "the parameter and the ranking follow the textbook's formula" (
  a: Point,
  b: Point,
  y: Y,
  z: Y,
) {
  ray = Ray { from: Point { x: 0, y }, to: Point { x: max_x, y: z } }
  if not ray.spans(a) or not ray.spans(b) { return }
  (u, v) = (textbook(ray, a), textbook(ray, b))
  tolerance = 1e-9 * (1.0 + u.abs())
  expect (parameter(ray, a, 0.02, 0.3) - u).abs() <= tolerance
  if (u - v).abs() > tolerance { expect blockage(ray, a).exceeds(blockage(ray, b)) == (u > v) }
}

test "the largest numbers don't overflow" {
  (low, high) = each((-3_000_000, 3_000_000), (3_000_000, -3_000_000))
  ray = Ray { from: Point { x: 0, y: low }, to: Point { x: max_x, y: low } }
  near = blockage(ray, Point { x: 1, y: high })
  middle = blockage(ray, Point { x: max_x / 2, y: high })
  expect near.exceeds(middle) == (high > low)
}
