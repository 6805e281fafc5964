// Finds the main edge of a path.
import ./fresnel { blockage }
import ./geometry { Point, Ray }
import ./terrain { Profile }

pub type Ridges { pub readonly samples: List<Point> }

pub fn Ridges.new(profile: Profile) -> Ridges {
  Ridges { samples: List.filled_by(profile.heights.size, index => profile.sample(index)) }
}

// Returns the sample with the largest Fresnel parameter, or none if no sample is between the ray's
// ends. Of several that tie, it's the one nearest the transmitter.
pub fn Ridges.main_edge(self, ray: Ray) -> Point? {
  var best: Point? = none
  for sample in @samples {
    if not ray.spans(sample) { continue }
    if best is some(edge) and not blockage(ray, sample).exceeds(blockage(ray, edge)) { continue }
    best = sample
  }

  best
}
