// What the method guarantees to a planner, whichever edges it picks. None of this runs.
part of deygout

// An edge that blocks more never costs less, whichever paths the two are on.
pub proof fn blocking_more_never_costs_less(
  site: Site,
  ray: Ray,
  point: Point,
  other_ray: Ray,
  other: Point,
) {
  require ray.spans(point), other_ray.spans(other)
  require not fresnel.blocks_more(ray, point, other_ray, other)

  claim site.edge_loss(ray, point) <= site.edge_loss(other_ray, other)

  (tick, wavelength) = (site.profile.metres(1), site.wavelength())
  fresnel.parameter_follows_ranking(ray, point, other_ray, other, tick, wavelength)
  knife_edge.loss_never_decreases(
    fresnel.parameter(ray, point, tick, wavelength),
    fresnel.parameter(other_ray, other, tick, wavelength),
  )
}

// The harm would be to promise a planner signal that a ridge takes away. So whichever edges the
// method picks, no ridge in the way is overlooked.
pub proof fn no_ridge_is_overlooked(site: Site, receiver: Point, index: Int) {
  require site.depth >= 1, 0 <= index < site.profile.heights.size
  require 0 < index * site.profile.stride < receiver.x <= site.profile.last_x()
  require not site.profile.is_below_ground(receiver)

  spec crest = Point { x: index * site.profile.stride, y: site.profile.heights[index] }
  spec ray = Ray { from: site.antenna, to: site.profile.lowered(receiver) }
  spec ridge = site.profile.lowered(crest)

  // The loss is at least what that ridge would cause by itself.
  claim if site.reading(receiver) is :air(loss) { loss >= site.edge_loss(ray, ridge) }

  // If it reaches the line of sight, that's at least 6 dB.
  claim if site.reading(receiver) is :air(loss)
      and (ridge.y - site.antenna.y) * receiver.x >= (ray.to.y - site.antenna.y) * ridge.x {
    loss >= 600
  }

  // Nor can the curve hide a ridge that would be a centimetre above that line on a flat earth.
  claim if site.reading(receiver) is :air(loss)
      and (crest.y - 1 - site.antenna.y) * receiver.x >= (receiver.y - site.antenna.y) * crest.x {
    loss >= 600
  }

  terrain.curve_bulges_upward(site.profile, crest.x, receiver.x)
  prove site.ridges.samples[index] == ridge
  if site.ridges.main_edge(ray) is some(main) {
    fresnel.rankings_agree_on_one_ray(ray, ridge, main)
    blocking_more_never_costs_less(site, ray, ridge, ray, main)
    prove site.edges(ray, 1).sum(edge => edge.loss) >= site.edge_loss(ray, main)
  }
}

// The opposite harm would be to condemn a good link, by charging the same ground at each level. So
// if no ground rises above the line of sight, a point loses the same at every depth from 1 up.
pub proof fn depth_adds_nothing_in_plain_sight(site: Site, other: Site, receiver: Point) {
  require site.depth >= 1, other.depth >= 1
  require site.profile == other.profile, site.antenna == other.antenna
  require identical(site.frequency, other.frequency)
  require receiver.x <= site.profile.last_x(), not site.profile.is_below_ground(receiver)

  spec ray = Ray { from: site.antenna, to: site.profile.lowered(receiver) }

  require every i, height in site.profile.heights {
    if 0 < i * site.profile.stride < receiver.x {
      not is_above(ray, site.profile.lowered(Point { x: i * site.profile.stride, y: height }))
    }
  }

  claim site.reading(receiver) == other.reading(receiver)

  main_edge_counts_alone(site, ray)
  main_edge_counts_alone(other, ray)
}

// The point is higher than the straight line between the ray's ends.
spec fn is_above(ray: Ray, point: Point) -> Bool {
  (d1, d2) = (point.x - ray.from.x, ray.to.x - point.x)
  point.y * (d1 + d2) > ray.from.y * d2 + ray.to.y * d1
}

// If no sample is above a path, then neither of its side paths has an edge.
proof fn main_edge_counts_alone(site: Site, ray: Ray) {
  require site.depth >= 1
  require every sample in site.ridges.samples {
    if ray.spans(sample) { not is_above(ray, sample) }
  }

  claim site.textbook_edges(ray, 1).sum(edge => edge.loss) == match site.textbook_main_edge(ray) {
    some(main) => site.edge_loss(ray, main)
    none => 0
  }

  if site.textbook_main_edge(ray) is some(main) {
    (before, after) = (Ray { from: ray.from, to: main }, Ray { from: main, to: ray.to })
    if site.textbook_main_edge(before) is some(rival) {
      fresnel.stays_under_bent_path(ray, main, rival)
    }

    if site.textbook_main_edge(after) is some(rival) {
      fresnel.stays_under_bent_path(ray, main, rival)
    }

    prove site.textbook_edges(before, 2) == [] and site.textbook_edges(after, 2) == []
  }
}

// Nor is a link condemned by rounding. A height and the curve's drop are each out by up to half a
// centimetre, so a point may be out by a whole one. Wherever within that a side path's ends and its
// edge really are, the edge is above the path. Their real heights are in `parts` of a centimetre.
pub proof fn rounding_never_makes_an_edge(
  site: Site,
  receiver: Point,
  edge: Edge,
  parts: Int,
  from: Int,
  ground: Int,
  to: Int,
) {
  require receiver.x <= site.profile.last_x(), not site.profile.is_below_ground(receiver)
  require site.edges_to(receiver).has(edge), edge.level > 1, parts >= 1
  require from <= (edge.ray.from.y + 1) * parts, to <= (edge.ray.to.y + 1) * parts
  require ground >= (edge.point.y - 1) * parts

  spec d1 = edge.point.x - edge.ray.from.x
  spec d2 = edge.ray.to.x - edge.point.x

  claim ground * (d1 + d2) > from * d2 + to * d1

  prove edge.ray.spans(edge.point) and is_well_above(edge.ray, edge.point)
  spec line = (edge.ray.from.y + 1) * d2 + (edge.ray.to.y + 1) * d1
  prove (edge.point.y - 1) * (d1 + d2) * parts > line * parts
}
