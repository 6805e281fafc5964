// Samples that are 100 ticks apart, starting at 0.
fn ridges_of(heights: [Int]) -> Ridges {
  Ridges { samples: List.filled_by(heights.size, i => Point { x: i * 100, y: heights[i] }) }
}

fn level_ray(from: Int, to: Int) -> Ray {
  Ray { from: Point { x: from, y: 0 }, to: Point { x: to, y: 0 } }
}

test "the main edge needn't be the highest, since one near an end blocks more" {
  ridges = ridges_of([0, 70, 0, 0, 0, 100, 0, 0, 0, 0, 0])
  expect ridges.main_edge(level_ray(0, 1000)) == Point { x: 100, y: 70 }
}

test "on a clear path, it's the one that comes nearest to blocking" {
  ridges = ridges_of([0, -70, -500, -500, -500, -100, -500, -500, -500, -500, 0])
  expect ridges.main_edge(level_ray(0, 1000)) == Point { x: 500, y: -100 }
}

test "ground at or beyond the ends is never chosen" {
  ridges = ridges_of([900, 900, 5, 900, 900])
  expect ridges.main_edge(level_ray(100, 300)) == Point { x: 200, y: 5 }
  expect ridges.main_edge(level_ray(100, each(0, 100, 150, 200))) is none
}

test "a tie goes to the sample nearest the transmitter" {
  height = each(-50, 0, 50)
  ridges = ridges_of([0, height, -900, height, 0])
  expect ridges.main_edge(level_ray(0, 400)) == Point { x: 100, y: height }
}
