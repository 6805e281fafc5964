// Deygout's method: which edges count at a point, and what they cost.
import ./fresnel
import ./geometry { Point, Ray }
import ./knife_edge
import ./ridges { Ridges }
import ./terrain { Profile }

pub type Depth = Int where 0 <= it <= 100
pub type Mast = Int where 0 <= it <= 1_000_000  // centimetres above the ground

// The radio spectrum, from 3 kHz to 3 THz.
pub type Megahertz = F64 where 0.003 <= it <= 3_000_000.0, "must be from 0.003 to 3000000"

// A transmitter that stands on a profile's first sample. Sites that differ in their mast can share
// the ground.
pub type Site {
  pub readonly profile: Frozen<Profile>,
  pub readonly antenna: Point,
  pub readonly frequency: Megahertz,
  pub readonly depth: Depth,
  ridges: Frozen<Ridges>,
}
  claim @ridges.are_samples_of(@profile)
  claim identical(@ridges.value, Ridges(@profile))
  claim @antenna.x == 0 and @antenna.y >= @profile.heights[0]

pub fn Site.new(take profile: Profile, mast: Mast, frequency: Megahertz, depth: Depth) -> Site {
  claim result.profile == profile and result.antenna.y == profile.heights[0] + mast
  claim result.frequency == frequency and result.depth == depth

  antenna = Point { x: 0, y: profile.heights[0] + mast }
  ridges = Frozen.of(Ridges(profile))
  Site { profile: Frozen.of(profile), antenna, frequency, depth, ridges }
}

pub fn Site.with_mast(self, mast: Mast) -> Site {
  claim identical(result, Site(@profile, mast, @frequency, @depth))

  Site { ..self, antenna: Point { x: 0, y: @profile.heights[0] + mast } }
}

pub fn Site.wavelength(self) -> F64 { 299.792458 / @frequency }  // metres

pub fn Site.fresnel_parameter(self, ray: Ray, point: Point) -> F64 {
  require ray.spans(point)

  fresnel.parameter(ray, point, @profile.metres(1), @wavelength())
}

fn Site.edge_loss(self, ray: Ray, point: Point) -> Int {
  proved require ray.spans(point)

  claim never panics
  claim terminates

  knife_edge.loss(@fresnel_parameter(ray, point))
}

// An edge that blocks more never costs less, whichever paths the two are on.
pub proof fn blocking_more_never_costs_less(
  site: Site,
  ray: Ray,
  point: Point,
  other_ray: Ray,
  other: Point,
) {
  require ray.spans(point), other_ray.spans(other)
  require not fresnel.blocks_more(ray, point, other_ray, other)

  claim site.edge_loss(ray, point) <= site.edge_loss(other_ray, other)

  (tick, wavelength) = (site.profile.metres(1), site.wavelength())
  fresnel.parameter_follows_ranking(ray, point, other_ray, other, tick, wavelength)
  knife_edge.loss_never_decreases(
    fresnel.parameter(ray, point, tick, wavelength),
    fresnel.parameter(other_ray, other, tick, wavelength),
  )
}

// Its ray and its point are as the earth's curve lowers them.
pub data Edge {
  ray: Ray,  // the path that it's the main edge of
  point: Point,
  level: Int,  // 1 for the whole path's main edge, 2 for those on either side of it, and so on
  loss: Int,   // hundredths of a decibel
}

// In centimetres. Rounding a height and the curve's drop can lift a sample by one, and sink a
// path's ends by another.
const rounding_allowance = 2

// The edges of a path, in order from the transmitter. The path's main edge is at the given level.
fn Site.edges(self, ray: Ray, level: Int) -> List<Edge> {
  proved require 1 <= level <= @depth + 1
  decreases @depth + 1 - level

  claim terminates
  claim result == @textbook_edges(ray, level)

  // No branch goes too deep, and there are no more edges than that many levels can hold.
  claim every edge in result { level <= edge.level <= @depth }
  claim result.size < 1 << (@depth + 1 - level)

  // No edge is counted twice, lies outside the path or adds signal.
  claim every i in 1..result.size { result[i - 1].point.x < result[i].point.x }
  claim every edge in result { ray.from.x < edge.point.x < ray.to.x and edge.loss > 0 }

  // Each costs what its own Fresnel parameter does.
  claim every edge in result {
    edge.ray.spans(edge.point) and edge.loss == @edge_loss(edge.ray, edge.point)
  }

  // A side path's edge is more than 2 cm above that path.
  claim every edge in result { edge.level == 1 or is_well_above(edge.ray, edge.point) }

  // The losses can be added up without overflow.
  claim result.size <= max(ray.to.x - ray.from.x - 1, 0)
  claim every edge in result { edge.loss <= knife_edge.max_loss }

  // The main edge is only left out if it has no loss, or is a side path's and isn't well above it.
  claim if level <= @depth and @ridges.main_edge(ray) is some(main) and @edge_loss(ray, main) > 0 {
    if level == 1 or is_well_above(ray, main) {
      result.has(Edge { ray, point: main, level, loss: @edge_loss(ray, main) })
    }
  }

  proof search_finds_the_textbook_edge(self, ray)
  if level > @depth { return [] }
  point = @ridges.main_edge(ray) else return []

  // A side path ends on an edge, so the ground beside that edge is always close under it. That
  // ground has been charged already, and only what's well above the path is a further obstacle.
  if level > 1 and ray.rise(point) <= rounding_allowance * (ray.to.x - ray.from.x) { return [] }

  loss = @edge_loss(ray, point)
  if loss == 0 { return [] }  // The path is clear.

  before = @edges(Ray { from: ray.from, to: point }, level + 1)
  after = @edges(Ray { from: point, to: ray.to }, level + 1)
  before + [Edge { ray, point, level, loss }] + after
}

// The edges that count at a point in the air, in order from the transmitter.
pub fn Site.edges_to(self, receiver: Point) -> List<Edge> {
  proved require receiver.x <= @profile.last_x(), not @profile.is_below_ground(receiver)

  proof terrain.air_is_within_range(@profile, receiver)
  @edges(Ray { from: @antenna, to: @profile.lowered(receiver) }, 1)
}

pub type Reading = ground | air(loss: Int)

pub fn Site.reading(self, point: Point) -> Reading {
  require point.x <= @profile.last_x()

  claim terminates
  claim never panics except ["deep recursion"]

  claim (result is :ground) == @profile.is_below_ground(point)
  claim if result is :air(loss) { loss >= 0 }
  claim if result is :air(loss) {
    loss == @textbook_edges(Ray { from: @antenna, to: @profile.lowered(point) }, 1)
      .sum(edge => edge.loss)
  }

  if @profile.is_below_ground(point) { return :ground }
  :air(@edges_to(point).sum(edge => edge.loss))
}

// The harm would be to promise a planner signal that a ridge takes away. So whichever edges the
// method picks, no ridge in the way is overlooked.
pub proof fn no_ridge_is_overlooked(site: Site, receiver: Point, index: Int) {
  require site.depth >= 1, 0 <= index < site.profile.heights.size
  require 0 < index * site.profile.stride < receiver.x <= site.profile.last_x()
  require not site.profile.is_below_ground(receiver)

  spec crest = Point { x: index * site.profile.stride, y: site.profile.heights[index] }
  spec ray = Ray { from: site.antenna, to: site.profile.lowered(receiver) }
  spec ridge = site.profile.lowered(crest)

  // The loss is at least what that ridge would cause by itself.
  claim if site.reading(receiver) is :air(loss) { loss >= site.edge_loss(ray, ridge) }

  // If it reaches the line of sight, that's at least 6 dB.
  claim if site.reading(receiver) is :air(loss)
      and (ridge.y - site.antenna.y) * receiver.x >= (ray.to.y - site.antenna.y) * ridge.x {
    loss >= 600
  }

  // Nor can the curve hide a ridge that would be a centimetre above that line on a flat earth.
  claim if site.reading(receiver) is :air(loss)
      and (crest.y - 1 - site.antenna.y) * receiver.x >= (receiver.y - site.antenna.y) * crest.x {
    loss >= 600
  }

  terrain.curve_bulges_upward(site.profile, crest.x, receiver.x)
  prove site.ridges.samples[index] == ridge
  if site.ridges.main_edge(ray) is some(main) {
    fresnel.rankings_agree_on_one_ray(ray, ridge, main)
    blocking_more_never_costs_less(site, ray, ridge, ray, main)
    prove site.edges(ray, 1).sum(edge => edge.loss) >= site.edge_loss(ray, main)
  }
}

// The opposite harm would be to condemn a good link, by charging the same ground at each level. So
// if no ground rises above the line of sight, a point loses the same at every depth from 1 up.
pub proof fn depth_adds_nothing_in_plain_sight(site: Site, other: Site, receiver: Point) {
  require site.depth >= 1, other.depth >= 1
  require site.profile == other.profile, site.antenna == other.antenna
  require identical(site.frequency, other.frequency)
  require receiver.x <= site.profile.last_x(), not site.profile.is_below_ground(receiver)

  spec ray = Ray { from: site.antenna, to: site.profile.lowered(receiver) }

  require every i, height in site.profile.heights {
    if 0 < i * site.profile.stride < receiver.x {
      not is_above(ray, site.profile.lowered(Point { x: i * site.profile.stride, y: height }))
    }
  }

  claim site.reading(receiver) == other.reading(receiver)

  main_edge_counts_alone(site, ray)
  main_edge_counts_alone(other, ray)
}

// Nor is a link condemned by rounding. A height and the curve's drop are each out by up to half a
// centimetre, so a point may be out by a whole one. Wherever within that a side path's ends and its
// edge really are, the edge is above the path. Their real heights are in `parts` of a centimetre.
pub proof fn rounding_never_makes_an_edge(
  site: Site,
  receiver: Point,
  edge: Edge,
  parts: Int,
  from: Int,
  ground: Int,
  to: Int,
) {
  require receiver.x <= site.profile.last_x(), not site.profile.is_below_ground(receiver)
  require site.edges_to(receiver).has(edge), edge.level > 1, parts >= 1
  require from <= (edge.ray.from.y + 1) * parts, to <= (edge.ray.to.y + 1) * parts
  require ground >= (edge.point.y - 1) * parts

  spec d1 = edge.point.x - edge.ray.from.x
  spec d2 = edge.ray.to.x - edge.point.x

  claim ground * (d1 + d2) > from * d2 + to * d1

  stays_above(edge.ray, edge.point, parts, from, ground, to)
}

// The rest of this file is the method as SPEC.md and NOTES.md give it, which the code is proved
// against. It shares only `edge_loss` with the code, and tries every sample in place of the search.

// The point is higher than the straight line between the ray's ends.
spec fn is_above(ray: Ray, point: Point) -> Bool {
  (d1, d2) = (point.x - ray.from.x, ray.to.x - point.x)
  point.y * (d1 + d2) > ray.from.y * d2 + ray.to.y * d1
}

// It's more than 2 cm higher, measured straight up.
spec fn is_well_above(ray: Ray, point: Point) -> Bool {
  (d1, d2) = (point.x - ray.from.x, ray.to.x - point.x)
  (point.y - 2) * (d1 + d2) > ray.from.y * d2 + ray.to.y * d1
}

// The sample is strictly between the ray's ends. None there has a larger Fresnel parameter, and
// those that are nearer the transmitter have smaller ones.
spec fn is_main_edge(samples: [Point], ray: Ray, edge: Point) -> Bool {
  ray.from.x < edge.x < ray.to.x and every rival in samples {
    if ray.from.x < rival.x < edge.x {
      fresnel.has_larger_parameter(ray, edge, rival)
    } else if edge.x < rival.x < ray.to.x {
      not fresnel.has_larger_parameter(ray, rival, edge)
    } else {
      true
    }
  }
}

spec fn Site.textbook_main_edge(self, ray: Ray) -> Point? {
  index = try @ridges.samples.find_where(sample => is_main_edge(@ridges.samples, ray, sample))
  @ridges.samples[index]
}

// The path's main edge, and those of the paths on either side of it, down to the depth. A side
// path's counts only if it's more than 2 cm above that path.
spec fn Site.textbook_edges(self, ray: Ray, level: Int) -> [Edge] {
  decreases @depth + 1 - level

  if not (1 <= level <= @depth) { return [] }
  main = @textbook_main_edge(ray) else return []
  if level > 1 and not is_well_above(ray, main) { return [] }
  loss = @edge_loss(ray, main)
  if loss == 0 { return [] }
  @textbook_edges(Ray { from: ray.from, to: main }, level + 1)
    + [Edge { ray, point: main, level, loss }]
    + @textbook_edges(Ray { from: main, to: ray.to }, level + 1)
}

proof fn stays_above(ray: Ray, point: Point, parts: Int, from: Int, ground: Int, to: Int) {
  require ray.spans(point), is_well_above(ray, point), parts >= 1
  require from <= (ray.from.y + 1) * parts, to <= (ray.to.y + 1) * parts
  require ground >= (point.y - 1) * parts

  spec d1 = point.x - ray.from.x
  spec d2 = ray.to.x - point.x

  claim ground * (d1 + d2) > from * d2 + to * d1

  spec line = (ray.from.y + 1) * d2 + (ray.to.y + 1) * d1
  prove (point.y - 1) * (d1 + d2) * parts > line * parts
}

proof fn search_finds_the_textbook_edge(site: Site, ray: Ray) {
  claim site.ridges.main_edge(ray) == site.textbook_main_edge(ray)
}

proof fn main_edge_counts_alone(site: Site, ray: Ray) {
  require site.depth >= 1
  require every sample in site.ridges.samples {
    if ray.spans(sample) { not is_above(ray, sample) }
  }

  claim site.textbook_edges(ray, 1).sum(edge => edge.loss) == match site.textbook_main_edge(ray) {
    some(main) => site.edge_loss(ray, main)
    none => 0
  }

  if site.textbook_main_edge(ray) is some(main) {
    (before, after) = (Ray { from: ray.from, to: main }, Ray { from: main, to: ray.to })
    if site.textbook_main_edge(before) is some(rival) {
      fresnel.stays_under_bent_path(ray, main, rival)
    }

    if site.textbook_main_edge(after) is some(rival) {
      fresnel.stays_under_bent_path(ray, main, rival)
    }

    prove site.textbook_edges(before, 2) == [] and site.textbook_edges(after, 2) == []
  }
}
