// Finds the main edge of a path.
//
// Every pixel needs several of these searches, and a profile can have a million samples. So the
// samples are kept in a tree of boxes, and a box is skipped if nothing in it can beat the best
// sample so far. The answer is the same as trying them all.
import ./fresnel { Blockage, blockage }
import ./geometry { Point, Ray, X, Y }
import ./terrain { Profile }

const leaf_size = 8

// The samples from `first` up to `end`, and the box that they're in.
data Stretch { first: Size, end: Size, left: X, right: X, top: Y, parts: Parts }

type Parts = leaf | halves(Stretch, Stretch)

fn Stretch.of(samples: [Point], first: Size, end: Size) -> Stretch {
  var left = samples[first].x, right = left, top = samples[first].y
  for i in first..end {
    sample = samples[i]
    (left, right, top) = (min(left, sample.x), max(right, sample.x), max(top, sample.y))
  }

  if end - first <= leaf_size {
    return Stretch { first, end, left, right, top, parts: :leaf }
  }

  middle = (first + end) / 2
  parts = Parts.halves(Stretch.of(samples, first, middle), Stretch.of(samples, middle, end))
  Stretch { first, end, left, right, top, parts }
}

// A sample, or the best that any sample in a box could be.
data Candidate { point: Point, blockage: Blockage }

// A tie goes to the one that's nearer the transmitter.
fn Candidate.beats(self, other: Candidate?) -> Bool {
  rival = other else return true
  if @point.x < rival.point.x {
    not rival.blockage.exceeds(@blockage)
  } else {
    @blockage.exceeds(rival.blockage)
  }
}

// Returns none if no part of the box is between the ray's ends.
fn Stretch.ceiling(self, ray: Ray) -> Candidate? {
  (left, right) = (max(Int(@left), ray.from.x + 1), min(Int(@right), ray.to.x - 1))
  if left > right { return none }
  (near, far) = (Point { x: left, y: @top }, Point { x: right, y: @top })
  Candidate { point: near, blockage: fresnel.ceiling(ray, near, far) }
}

pub type Ridges { pub readonly samples: List<Point>, root: Stretch }

pub fn Ridges.new(profile: Profile) -> Ridges {
  Ridges.of(List.filled_by(profile.heights.size, index => profile.sample(index)))
}

fn Ridges.of(take samples: List<Point>) -> Ridges {
  root = Stretch.of(samples, 0, samples.size)
  Ridges { samples, root }
}

// Returns the sample with the largest Fresnel parameter, or none if no sample is between the ray's
// ends. Of several that tie, it's the one nearest the transmitter.
pub fn Ridges.main_edge(self, ray: Ray) -> Point? {
  search(@samples, @root, @root.ceiling(ray), ray, none)?.point
}

// Returns the best of `rival` and the stretch's samples.
fn search(
  samples: [Point],
  stretch: Stretch,
  ceiling: Candidate?,
  ray: Ray,
  rival: Candidate?,
) -> Candidate? {
  if not may_beat(ceiling, rival) { return rival }
  :halves(near, far) = stretch.parts else return scan(samples, stretch, ray, rival)
  (near_ceiling, far_ceiling) = (near.ceiling(ray), far.ceiling(ray))

  // The likelier half goes first, so that the other can usually be skipped.
  if may_beat(far_ceiling, near_ceiling) {
    best = search(samples, far, far_ceiling, ray, rival)
    search(samples, near, near_ceiling, ray, best)
  } else {
    best = search(samples, near, near_ceiling, ray, rival)
    search(samples, far, far_ceiling, ray, best)
  }
}

fn may_beat(ceiling: Candidate?, best: Candidate?) -> Bool {
  ceiling is some(limit) and limit.beats(best)
}

fn scan(samples: [Point], stretch: Stretch, ray: Ray, rival: Candidate?) -> Candidate? {
  var best = rival
  for i in stretch.first..stretch.end {
    point = samples[i]
    if not ray.spans(point) { continue }
    candidate = Candidate { point, blockage: blockage(ray, point) }
    if candidate.beats(best) { best = candidate }
  }

  best
}
