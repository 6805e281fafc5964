// Deygout's method: which edges count at a point, and what they cost.
//
// The code is proved against textbook.stet, and guarantees.stet proves what follows for a planner.
part textbook, guarantees

import ./fresnel
import ./geometry { Point, Ray }
import ./knife_edge
import ./ridges { Ridges }
import ./terrain { Profile }

pub type Depth = Int where 0 <= it <= 100
pub type Mast = Int where 0 <= it <= 1_000_000  // centimetres above the ground

// The radio spectrum, from 3 kHz to 3 THz.
pub type Megahertz = F64 where 0.003 <= it <= 3_000_000.0, "must be from 0.003 to 3000000"

// A transmitter that stands on a profile's first sample. Sites that differ in their mast can share
// the ground.
pub type Site {
  pub readonly profile: Frozen<Profile>,
  pub readonly mast: Mast,
  pub readonly antenna: Point,
  pub readonly frequency: Megahertz,
  pub readonly depth: Depth,
  ridges: Frozen<Ridges>,
}
  claim @ridges.are_samples_of(@profile)
  claim identical(@ridges.value, Ridges(@profile))
  claim @antenna.x == 0 and @antenna.y == @profile.heights[0] + @mast

pub fn Site.new(take profile: Profile, mast: Mast, frequency: Megahertz, depth: Depth) -> Site {
  claim result.profile == profile and result.antenna.y == profile.heights[0] + mast
  claim result.frequency == frequency and result.depth == depth

  antenna = Point { x: 0, y: profile.heights[0] + mast }
  ridges = Frozen.of(Ridges(profile))
  Site { profile: Frozen.of(profile), mast, antenna, frequency, depth, ridges }
}

pub fn Site.with_mast(self, mast: Mast) -> Site {
  claim identical(result, Site(@profile, mast, @frequency, @depth))

  Site { ..self, mast, antenna: Point { x: 0, y: @profile.heights[0] + mast } }
}

pub fn Site.wavelength(self) -> F64 { 299.792458 / @frequency }  // metres

pub fn Site.fresnel_parameter(self, ray: Ray, point: Point) -> F64 {
  require ray.spans(point)

  fresnel.parameter(ray, point, @profile.metres(1), @wavelength())
}

fn Site.edge_loss(self, ray: Ray, point: Point) -> Int {
  proved require ray.spans(point)

  claim never panics
  claim terminates

  knife_edge.loss(@fresnel_parameter(ray, point))
}

// Its ray and its point are as the earth's curve lowers them.
pub data Edge {
  ray: Ray,  // the path that it's the main edge of
  point: Point,
  level: Int,  // 1 for the whole path's main edge, 2 for those on either side of it, and so on
  loss: Int,   // hundredths of a decibel
}

// In centimetres. Rounding a height and the curve's drop can lift a sample by one, and sink a
// path's ends by another.
const rounding_allowance = 2

// A side path ends on an edge, so the ground beside that edge is always close under it. That ground
// has been charged already, and only what's more than 2 cm above the path is a further obstacle.
fn is_further_obstacle(side_path: Ray, point: Point) -> Bool {
  span = side_path.to.x - side_path.from.x
  side_path.rise(point) > rounding_allowance * span  // A rise is a height times the span.
}

// The edges of a path, in order from the transmitter. The path's main edge is at the given level.
fn Site.edges(self, ray: Ray, level: Int) -> List<Edge> {
  proved require 1 <= level <= @depth + 1
  decreases @depth + 1 - level

  claim terminates
  claim result == @textbook_edges(ray, level)

  // No branch goes too deep, and there are no more edges than that many levels can hold.
  claim every edge in result { level <= edge.level <= @depth }
  claim result.size < 1 << (@depth + 1 - level)

  // No edge is counted twice, lies outside the path or adds signal.
  claim every i in 1..result.size { result[i - 1].point.x < result[i].point.x }
  claim every edge in result { ray.from.x < edge.point.x < ray.to.x and edge.loss > 0 }

  // Each costs what its own Fresnel parameter does.
  claim every edge in result {
    edge.ray.spans(edge.point) and edge.loss == @edge_loss(edge.ray, edge.point)
  }

  // A side path's edge is more than 2 cm above that path.
  claim every edge in result { edge.level == 1 or is_well_above(edge.ray, edge.point) }

  // The losses can be added up without overflow.
  claim result.size <= max(ray.to.x - ray.from.x - 1, 0)
  claim every edge in result { edge.loss <= knife_edge.max_loss }

  // The main edge is only left out if it has no loss, or is a side path's and isn't well above it.
  claim if level <= @depth and @ridges.main_edge(ray) is some(main) and @edge_loss(ray, main) > 0 {
    if level == 1 or is_well_above(ray, main) {
      result.has(Edge { ray, point: main, level, loss: @edge_loss(ray, main) })
    }
  }

  proof search_finds_the_textbook_edge(self, ray)
  if level > @depth { return [] }
  point = @ridges.main_edge(ray) else return []
  if level > 1 and not is_further_obstacle(ray, point) { return [] }

  loss = @edge_loss(ray, point)
  if loss == 0 { return [] }  // The path is clear.

  before = @edges(Ray { from: ray.from, to: point }, level + 1)
  after = @edges(Ray { from: point, to: ray.to }, level + 1)
  before + [Edge { ray, point, level, loss }] + after
}

proof fn search_finds_the_textbook_edge(site: Site, ray: Ray) {
  claim site.ridges.main_edge(ray) == site.textbook_main_edge(ray)
}

// The edges that count at a point in the air, in order from the transmitter.
pub fn Site.edges_to(self, receiver: Point) -> List<Edge> {
  proved require receiver.x <= @profile.last_x(), not @profile.is_below_ground(receiver)

  proof terrain.air_is_within_range(@profile, receiver)
  @edges(Ray { from: @antenna, to: @profile.lowered(receiver) }, 1)
}

pub type Reading = ground | air(loss: Int)

pub fn Site.reading(self, point: Point) -> Reading {
  require point.x <= @profile.last_x()

  claim terminates
  claim never panics except ["deep recursion"]

  claim (result is :ground) == @profile.is_below_ground(point)
  claim if result is :air(loss) { loss >= 0 }
  claim if result is :air(loss) {
    loss == @textbook_edges(Ray { from: @antenna, to: @profile.lowered(point) }, 1)
      .sum(edge => edge.loss)
  }

  if @profile.is_below_ground(point) { return :ground }
  :air(@edges_to(point).sum(edge => edge.loss))
}
