// Finds the main edge of a path.
//
// Every pixel needs several of these searches, and a profile can have a million samples. So the
// samples are kept in a tree of boxes, and a box is skipped if nothing in it can beat the best
// sample so far. The answer is the same as trying them all.
import ./fresnel { Blockage, blockage }
import ./geometry { Point, Ray, X, Y }
import ./terrain { Profile }

const leaf_size = 8

// The samples from `first` up to `end`, and the box that they're in.
data Stretch { first: Size, end: Size, left: X, right: X, top: Y, parts: Parts }

type Parts = leaf | halves(Stretch, Stretch)

// Every box holds its samples, and its halves share them out.
spec fn describes(stretch: Stretch, samples: [Point]) -> Bool {
  stretch.first <= stretch.end <= samples.size
    and every i in stretch.first..stretch.end {
      stretch.left <= samples[i].x <= stretch.right and samples[i].y <= stretch.top
    }
    and match stretch.parts {
      :leaf => true
      :halves(near, far) => near.first == stretch.first
        and near.end == far.first
        and far.end == stretch.end
        and describes(near, samples)
        and describes(far, samples)
    }
}

fn Stretch.of(samples: [Point], first: Size, end: Size) -> Stretch {
  require first < end <= samples.size

  claim result.first == first and result.end == end and describes(result, samples)

  var left = samples[first].x, right = left, top = samples[first].y
  for i in first..end {
    sample = samples[i]
    (left, right, top) = (min(left, sample.x), max(right, sample.x), max(top, sample.y))
  }

  if end - first <= leaf_size {
    return Stretch { first, end, left, right, top, parts: :leaf }
  }

  middle = (first + end) / 2
  parts = Parts.halves(Stretch.of(samples, first, middle), Stretch.of(samples, middle, end))
  Stretch { first, end, left, right, top, parts }
}

// A sample, or the best that any sample in a box could be.
data Candidate { point: Point, blockage: Blockage }

// A tie goes to the one that's nearer the transmitter.
fn Candidate.beats(self, other: Candidate?) -> Bool {
  rival = other else return true
  if @point.x < rival.point.x {
    not rival.blockage.exceeds(@blockage)
  } else {
    @blockage.exceeds(rival.blockage)
  }
}

// Returns none if no part of the box is between the ray's ends.
fn Stretch.ceiling(self, ray: Ray) -> Candidate? {
  (left, right) = (max(Int(@left), ray.from.x + 1), min(Int(@right), ray.to.x - 1))
  if left > right { return none }
  (near, far) = (Point { x: left, y: @top }, Point { x: right, y: @top })
  Candidate { point: near, blockage: fresnel.ceiling(ray, near, far) }
}

pub type Ridges { pub readonly samples: List<Point>, root: Stretch }
  claim @root.first == 0 and @root.end == @samples.size and describes(@root, @samples)

// They're lowered by the earth's curve.
pub spec fn Ridges.are_samples_of(self, profile: Profile) -> Bool {
  @samples.size == profile.heights.size and every i, sample in @samples {
    sample.x == i * profile.stride and sample.y == profile.heights[i] - profile.drop(sample.x)
  }
}

pub fn Ridges.new(profile: Profile) -> Ridges {
  claim result.are_samples_of(profile)

  Ridges.of(List.filled_by(profile.heights.size, index => profile.lowered(profile.sample(index))))
}

fn Ridges.of(take samples: List<Point>) -> Ridges {
  root = Stretch.of(samples, 0, samples.size)
  Ridges { samples, root }
}

// Returns the sample with the largest Fresnel parameter, or none if no sample is between the ray's
// ends. Of several that tie, it's the one nearest the transmitter.
pub fn Ridges.main_edge(self, ray: Ray) -> Point? {
  claim if result is some(edge) { ray.from.x < edge.x < ray.to.x and @samples.has(edge) }
  claim every sample in @samples {
    if ray.from.x < sample.x < ray.to.x {
      result is some(edge) and not fresnel.has_larger_parameter(ray, sample, edge)
    }
  }

  claim every sample in @samples {
    if result is some(edge) and ray.from.x < sample.x < edge.x {
      fresnel.has_larger_parameter(ray, edge, sample)
    }
  }

  search(@samples, @root, @root.ceiling(ray), ray, none)?.point
}

// Returns the best of `rival` and the stretch's samples.
fn search(
  samples: [Point],
  stretch: Stretch,
  ceiling: Candidate?,
  ray: Ray,
  rival: Candidate?,
) -> Candidate? {
  proved require describes(stretch, samples), ceiling == stretch.ceiling(ray)

  claim is_best(result, samples, stretch, ray, rival)

  if not may_beat(ceiling, rival) {
    prove every i in stretch.first..stretch.end { holds_off(rival, ray, samples[i]) } by {
      box_can_be_skipped(stretch, ray, samples[i], rival)
    }

    return rival
  }

  :halves(near, far) = stretch.parts else return scan(samples, stretch, ray, rival)
  (near_ceiling, far_ceiling) = (near.ceiling(ray), far.ceiling(ray))

  // The likelier half goes first, so that the other can usually be skipped.
  if may_beat(far_ceiling, near_ceiling) {
    so_far = search(samples, far, far_ceiling, ray, rival)
    best = search(samples, near, near_ceiling, ray, so_far)
    proof winner_inherits(rival, so_far, best, ray)
    best
  } else {
    so_far = search(samples, near, near_ceiling, ray, rival)
    best = search(samples, far, far_ceiling, ray, so_far)
    proof winner_inherits(rival, so_far, best, ray)
    best
  }
}

fn may_beat(ceiling: Candidate?, best: Candidate?) -> Bool {
  ceiling is some(limit) and limit.beats(best)
}

fn scan(samples: [Point], stretch: Stretch, ray: Ray, rival: Candidate?) -> Candidate? {
  proved require stretch.first <= stretch.end <= samples.size

  claim is_best(result, samples, stretch, ray, rival)

  var best = rival
  for i in stretch.first..stretch.end {
    invariant not may_beat(rival, best)
    invariant every j in stretch.first..i { holds_off(best, ray, samples[j]) }

    point = samples[i]
    if not ray.spans(point) { continue }
    candidate = Candidate { point, blockage: blockage(ray, point) }
    if candidate.beats(best) { best = candidate }
  }

  best
}

// The rest of this file is the proof that the search misses nothing.

// `best` is the rival or a sample, and neither the rival nor any of the stretch's samples beats it.
spec fn is_best(
  best: Candidate?,
  samples: [Point],
  stretch: Stretch,
  ray: Ray,
  rival: Candidate?,
) -> Bool {
  (best == rival or is_sample(best, samples, ray))
    and not may_beat(rival, best)
    and every i in stretch.first..stretch.end {
      i < samples.size and holds_off(best, ray, samples[i])
    }
}

spec fn is_sample(best: Candidate?, samples: [Point], ray: Ray) -> Bool {
  best is some(found)
    and samples.has(found.point)
    and ray.spans(found.point)
    and found.blockage == blockage(ray, found.point)
}

// The point doesn't beat `best`.
spec fn holds_off(best: Candidate?, ray: Ray, point: Point) -> Bool {
  not ray.spans(point) or not Candidate { point, blockage: blockage(ray, point) }.beats(best)
}

// Whatever didn't beat the last best doesn't beat the one that replaces it.
proof fn winner_inherits(rival: Candidate?, last: Candidate?, best: Candidate?, ray: Ray) {
  require not may_beat(rival, last), not may_beat(last, best)

  claim not may_beat(rival, best)
  claim every point: Point {
    if holds_off(last, ray, point) { holds_off(best, ray, point) }
  }
}

proof fn box_can_be_skipped(stretch: Stretch, ray: Ray, point: Point, best: Candidate?) {
  require stretch.left <= point.x <= stretch.right, point.y <= stretch.top
  require not may_beat(stretch.ceiling(ray), best)

  claim holds_off(best, ray, point)

  if ray.spans(point) {
    near = Point { x: max(Int(stretch.left), ray.from.x + 1), y: stretch.top }
    far = Point { x: min(Int(stretch.right), ray.to.x - 1), y: stretch.top }
    fresnel.ceiling_is_never_exceeded(ray, near, far, point)
  }
}
