import random
import ./geometry { metres }
import ./helpers { curved }
import ./parser { Parser }
import ./terrain { Height }

// Three ridges on a 10 km plain, with a wavelength of one metre.
fn three_ridges(depth: Depth) -> Site {
  heights: List<Height> = [0, 0, 8000, 0, 0, 15_000, 0, 0, 9000, 0, 0]
  Site(Profile(heights, 1000), 1000, 299.792458, depth)
}

const far_end = Point { x: 1_000_000, y: 1000 }

fn edges_to(site: Site, receiver: Point) -> List<(Int, Int, Int)> {
  site.edges(Ray { from: site.antenna, to: receiver }, 1)
    .map(edge => (Int(edge.point.x), edge.level, edge.loss))
}

// At the profile's far end, this many centimetres above sea level.
fn far_reading(site: Site, y: geometry.Y) -> Reading {
  site.reading(Point { x: site.profile.last_x(), y })
}

// The method and its depth.

// By hand, the main edge has h = 140 m and v = 3.960. Seen from it, the first ridge has h = 14 m
// and v = 0.572, and the last has h = 24 m and v = 0.980.
test "three ridges, worked by hand" {
  expect edges_to(three_ridges(2), far_end)
    == [(200_000, 2, 1086), (500_000, 1, 2479), (800_000, 2, 1379)]
  expect three_ridges(2).reading(far_end) == :air(1086 + 2479 + 1379)
}

test "the depth decides how many edges count" {
  expect three_ridges(0).reading(far_end) == :air(0)
  expect three_ridges(1).reading(far_end) == :air(2479)
  expect three_ridges(100).reading(far_end) == three_ridges(2).reading(far_end)
}

test "on a dome, every branch goes exactly as deep as it may" {
  depth = each(0..=5)
  dome = List.filled_by(257, i => Height(i * (256 - i) * 10))
  edges = edges_to(Site(Profile(dome, 30), 0, 900.0, depth), Point { x: 256 * 3906, y: 0 })
  expect edges.size == (1 << depth) - 1
}

test "a clear path has no loss, and a point in a ridge has no reading" {
  expect three_ridges(2).reading(Point { x: 1_000_000, y: 200_000 }) == :air(0)
  expect three_ridges(2).reading(Point { x: 500_000, y: 14_999 }) == :ground
  expect three_ridges(2).reading(Point { x: 500_000, y: 15_000 }) is :air(_)
}

// Their parameters differ by a part in 10^16, and the frequency puts them where a loss rounds up.
test "of two edges that nearly tie, the one that blocks more doesn't cost less" {
  site = Site(Profile([0, 0], 10_000), 0, each(739.639776368784, 781.610080674489), 1)
  ray = Ray { from: site.antenna, to: Point { x: 1_000_000, y: 0 } }
  (more, less) = (Point { x: 101_971, y: 99_899 }, Point { x: 400_100, y: 161_734 })
  expect fresnel.blockage(ray, more).exceeds(fresnel.blockage(ray, less))
  expect site.edge_loss(ray, more) >= site.edge_loss(ray, less)
}

// Which side paths are clear.

test "a plain under a clear path is charged once" {
  plain = Profile(List.filled(91, Height(0)), 100)
  expect far_reading(Site(plain, 3000, 150.0, each(1, 2, 5, 100)), 3000) == :air(100)
}

// The ridge is 20 m high at 500 m, and its feet are at 400 and 600 m.
test "a sharp ridge is charged once, however finely it's sampled" {
  spacing = each(100, 10, 1)
  ridge = List.filled_by(1000 / spacing + 1, i => {
    Height(max(2000 - 20 * (i * spacing - 500).abs(), 0))
  })

  site = Site(Profile(ridge, spacing), 1000, 150.0, each(1, 2, 3, 100))
  expect far_reading(site, 1000) == :air(1133)
}

// The side path from the first ridge's crest passes 45 m above the second ridge's foot.
test "a second ridge costs its full loss once it's over 2 cm above the side path, and none before" {
  (height, loss) =
    each((7000, 4216), (4503, 2942), (4502, 2337), (4501, 2337), (4500, 2337), (4499, 2337))
  profile = Profile([4000, 0, 9000, 0, height, 0, 0], 1000)
  expect far_reading(Site(profile, 2000, 900.0, 2), 0) == :air(loss)
}

// The side paths are so steep that 3 cm straight up is under 1 cm square to them.
test "the 2 cm are measured straight up, on either side of the main edge" {
  (above, count) = each((2, 1), (3, 3))
  heights: List<Height> = [0, 300 + above, 600, 900, 600, 300 + above, 0]
  site = Site(Profile(heights, 1), 0, 900.0, 2)
  expect edges_to(site, site.profile.sample(6)).size == count
}

// The side path falls 5 cm in each metre. The sample beside the crest is 2 cm above it, and has a
// larger parameter than the one halfway along, which is 20 cm above it.
test "a side path is clear if its main edge doesn't count, whatever else is on it" {
  var heights = List.filled(2001, Height(0))
  (heights[1000], heights[1500]) = (5000, 2520)
  expect edges_to(Site(Profile(heights, 1), 0, 900.0, 2), Point { x: 1_000_000, y: 0 }).size == 2
  heights[1001] = 4997
  expect edges_to(Site(Profile(heights, 1), 0, 900.0, 2), Point { x: 1_000_000, y: 0 }).size == 1
}

// Samples that are added along straight slopes are the same ground, so they can't be new edges.
test "a blocked path loses the same however finely its slopes are sampled" (
  seed: u64,
  frequency: Megahertz,
  depth: Depth,
) {
  var rng = random.new(seed)
  corners = List.filled_by(11, _ => Height(100 * rng.below(60)))
  (mast, steps) = (100 * rng.below(30), each(2, 5, 20))
  samples = List.filled_by(10 * steps + 1, i => {
    (near, far) = (corners[i / steps], corners[i.ceil_div(steps)])
    Height(near + (far - near) * (i % steps) / steps)
  })

  coarse = Site(Profile(corners, 100), mast, frequency, depth)
  fine = Site(Profile(samples, 100 / steps), mast, frequency, depth)
  for _ in 0..50 {
    receiver = Point { x: rng.below(1_000_001), y: rng.below(6000) }
    ray = Ray { from: coarse.antenna, to: receiver }
    if coarse.ridges.samples.any(corner => ray.spans(corner) and ray.rise(corner) > 0) {
      expect fine.reading(receiver) == coarse.reading(receiver)
    }
  }
}

// The corners are in whole metres, and the slopes between them are rounded as the parser reads
// them.
test "a further edge is above its side path even before anything is rounded" {
  var rng = random.new(each(0..20))
  (steps, k_factor) = (each(7, 40, 300), each(none, some(133), some(10_000)))
  corners = List.filled_by(6, _ => rng.below(60))
  surveyed = List.filled_by(5 * steps + 1, i => {
    (near, far) = (corners[i / steps], corners[i.ceil_div(steps)])
    F64(near) + F64((far - near) * (i % steps)) / F64(steps)
  })

  var parser = Parser.new()
  for height in surveyed { parser.add("{height}") }
  flat = Profile(parser.finish(), 1 + rng.below(30))
  profile = if k_factor is some(k) { curved(flat, k) } else { flat }
  site = Site(profile, 1000 * rng.below(2), 150.0, 3)

  // In metres, how much higher each sample really is than the method takes it to be.
  errors = List.filled_by(surveyed.size, i => {
    drop = k_factor.map(k => F64(i * profile.spacing).powi(2) / (2.0 * F64(k) * 63_710.0)) else 0.0
    surveyed[i] - drop - metres(site.ridges.samples[i].y)
  })

  for _ in 0..50 {
    ground = profile.sample(rng.below(surveyed.size))
    for edge in site.edges_to(Point { x: ground.x, y: ground.y + 150 * rng.below(2) }) {
      if edge.level == 1 { continue }
      points = [edge.ray.from, edge.point, edge.ray.to]
      [from, crest, to] = points.map(point => metres(point.y) + errors[point.x / profile.stride])
        else panic("there are three")
      (d1, d2) = (F64(edge.point.x - edge.ray.from.x), F64(edge.ray.to.x - edge.point.x))
      expect crest - (from * d2 + to * d1) / (d1 + d2) > 1e-10
    }
  }
}

// The earth's curve.

// The crest is 20 m under the line of sight on a flat earth. It's lowered by 36.88 m and the line
// there by 73.76 m, so h = 16.88 m and v = 0.939.
test "the curve lifts a ridge into a long path, worked by hand" {
  flat = Profile([10_000, 11_000, 10_000], 25_000)
  expect far_reading(Site(flat, 3000, 5800.0, 2), 13_000) == :air(0)
  expect far_reading(Site(curved(flat, 133), 3000, 5800.0, 2), 13_000) == :air(1353)
}

// The far end is lowered by 10,000.00 m.
test "the curve doesn't move the ground, even at the lowest and farthest point" {
  site = Site(curved(Profile([-1_000_000, -1_000_000], 133_562), 14), 0, 900.0, 2)
  expect far_reading(site, each(-3_000_000, -1_000_001)) == :ground
  expect far_reading(site, each(-1_000_000, 3_000_000)) == :air(0)
}

// A plain model, which shares nothing with the code.

// The method as a textbook gives it, in metres and decibels. Points are (distance, height).
fn model_loss(
  ground: [(F64, F64)],
  from: (F64, F64),
  to: (F64, F64),
  wavelength: F64,
  depth: Int,
  is_side_path: Bool = false,
) -> F64 {
  var v = -F64.infinity(), edge = from, edge_height = 0.0
  for (x, y) in ground {
    (d1, d2) = (x - from.0, to.0 - x)
    if d1 < 1e-7 or d2 < 1e-7 { continue }
    h = y - (from.1 * d2 + to.1 * d1) / (d1 + d2)
    here = h * (2.0 / wavelength * (1.0 / d1 + 1.0 / d2)).sqrt()
    if here > v + 1e-10 { (v, edge, edge_height) = (here, (x, y), h) }
  }

  if depth == 0 or v <= -0.78 { return 0.0 }
  if is_side_path and edge_height < 0.02 + 1e-10 { return 0.0 }  // Exactly 2 cm isn't enough.
  loss = (100.0 * (6.9 + 20.0 * ((v - 0.1).hypot(1.0) + v - 0.1).log10())).round() / 100.0
  if loss == 0.0 { return 0.0 }
  loss
    + model_loss(ground, from, edge, wavelength, depth - 1, is_side_path: true)
    + model_loss(ground, edge, to, wavelength, depth - 1, is_side_path: true)
}

// Where a point counts as being, given its height in centimetres and K in hundredths.
fn model_point(distance: F64, height: Int, k_factor: Int?) -> (F64, F64) {
  k = k_factor else return (distance, F64(height) / 100.0)
  drop = distance * distance / (2.0 * F64(k) / 100.0 * 6_371_000.0)
  (distance, (F64(height) - (100.0 * drop + 0.5).floor()) / 100.0)
}

test "the loss matches the textbook's method, over rough hills on a flat or a round earth" {
  var rng = random.new(each(0..40))
  var height = 0, slope = 0
  var heights = List<Height>()
  for _ in 0..2 + rng.below(400) {
    slope = slope * 9 / 10 + rng.below(201) - 100
    height += slope
    heights.push(height)
  }

  spacing = 1 + rng.below(90)
  (mast, frequency, depth) = (rng.below(5000), F64(30 + rng.below(6000)), rng.below(5))
  k_factor = each(none, some(10), some(133))
  flat = Profile(heights, spacing)
  site = Site(if k_factor is some(k) { curved(flat, k) } else { flat }, mast, frequency, depth)
  ground = List.filled_by(heights.size, i => model_point(F64(i * spacing), heights[i], k_factor))
  antenna = (0.0, F64(heights[0] + mast) / 100.0)
  for _ in 0..100 {
    x = rng.below(site.profile.last_x() + 1)
    y = heights[x / site.profile.stride] - 500 + rng.below(8000)
    :air(loss) = site.reading(Point { x, y }) else continue
    receiver = model_point(F64(x * spacing) / F64(site.profile.stride), y, k_factor)
    expected = model_loss(ground, antenna, receiver, 299.792458 / frequency, depth)
    expect (F64(loss) / 100.0 - expected).abs() < 1e-6
  }
}
