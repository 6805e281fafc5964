import random

// Samples that are 100 ticks apart, starting at 0.
fn ridges_of(heights: [Int]) -> Ridges {
  Ridges.of(List.filled_by(heights.size, i => Point { x: i * 100, y: heights[i] }))
}

fn level_ray(from: Int, to: Int) -> Ray {
  Ray { from: Point { x: from, y: 0 }, to: Point { x: to, y: 0 } }
}

test "the main edge needn't be the highest, since one near an end blocks more" {
  ridges = ridges_of([0, 70, 0, 0, 0, 100, 0, 0, 0, 0, 0])
  expect ridges.main_edge(level_ray(0, 1000)) == Point { x: 100, y: 70 }
}

test "on a clear path, it's the one that comes nearest to blocking" {
  ridges = ridges_of([0, -70, -500, -500, -500, -100, -500, -500, -500, -500, 0])
  expect ridges.main_edge(level_ray(0, 1000)) == Point { x: 500, y: -100 }
}

test "ground at or beyond the ends is never chosen" {
  ridges = ridges_of([900, 900, 5, 900, 900])
  expect ridges.main_edge(level_ray(100, 300)) == Point { x: 200, y: 5 }
  expect ridges.main_edge(level_ray(100, each(0, 100, 150, 200))) is none
}

test "a tie goes to the sample nearest the transmitter" {
  height = each(-50, 0, 50)
  ridges = ridges_of([0, height, -900, height, 0])
  expect ridges.main_edge(level_ray(0, 400)) == Point { x: 100, y: height }
}

fn try_every_sample(samples: [Point], ray: Ray) -> Point? {
  var best: Point? = none
  for sample in samples {
    if not ray.spans(sample) { continue }
    if best is some(edge) and not blockage(ray, sample).exceeds(blockage(ray, edge)) { continue }
    best = sample
  }

  best
}

// Ground that's level or nearly so has many ties.
test "the tree gives the same answer as trying every sample" {
  var rng = random.new(each(0..10))
  roughness = each(0, 1, 50, 2000)
  var height = 0
  var heights = List<Int>()
  for _ in 0..1 + rng.below(700) {
    height += rng.below(2 * roughness + 1) - roughness
    heights.push(height)
  }

  ridges = ridges_of(heights)
  for _ in 0..200 {
    (a, b) = (rng.below(heights.size), rng.below(heights.size))
    from = Point { x: a * 100, y: heights[a] + rng.below(3) * roughness }
    to = Point { x: b * 100 + rng.below(2) * 37, y: heights[b] + rng.below(30) * roughness }
    ray = Ray { from, to }
    expect ridges.main_edge(ray) == try_every_sample(ridges.samples, ray)
  }
}
