// The method as SPEC.md and NOTES.md give it, which deygout.stet is proved against. It shares only
// `edge_loss` with the code, and tries every sample in place of the search.
part of deygout

// The point is more than 2 cm above the straight line between the ray's ends, measured straight up.
spec fn is_well_above(ray: Ray, point: Point) -> Bool {
  (d1, d2) = (point.x - ray.from.x, ray.to.x - point.x)
  (point.y - 2) * (d1 + d2) > ray.from.y * d2 + ray.to.y * d1
}

// The sample is strictly between the ray's ends. None there has a larger Fresnel parameter, and
// those that are nearer the transmitter have smaller ones.
spec fn is_main_edge(samples: [Point], ray: Ray, edge: Point) -> Bool {
  ray.from.x < edge.x < ray.to.x and every rival in samples {
    if ray.from.x < rival.x < edge.x {
      fresnel.has_larger_parameter(ray, edge, rival)
    } else if edge.x < rival.x < ray.to.x {
      not fresnel.has_larger_parameter(ray, rival, edge)
    } else {
      true
    }
  }
}

spec fn Site.textbook_main_edge(self, ray: Ray) -> Point? {
  index = try @ridges.samples.find_where(sample => is_main_edge(@ridges.samples, ray, sample))
  @ridges.samples[index]
}

// The path's main edge, and those of the paths on either side of it, down to the depth. A side
// path's counts only if it's more than 2 cm above that path.
spec fn Site.textbook_edges(self, ray: Ray, level: Int) -> [Edge] {
  decreases @depth + 1 - level

  if not (1 <= level <= @depth) { return [] }
  main = @textbook_main_edge(ray) else return []
  if level > 1 and not is_well_above(ray, main) { return [] }
  loss = @edge_loss(ray, main)
  if loss == 0 { return [] }
  @textbook_edges(Ray { from: ray.from, to: main }, level + 1)
    + [Edge { ray, point: main, level, loss }]
    + @textbook_edges(Ray { from: main, to: ray.to }, level + 1)
}
