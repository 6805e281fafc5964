// The link to a receiver: where it stands, what it loses and what field is left.
//
// Losses and fields are in hundredths of a decibel. Each term is rounded before it's added, so the
// figures in a report add up exactly.
import ./deygout { Edge, Mast, Site }
import ./free_space
import ./geometry { Point, Y, metres }
import ./hundredths
import ./terrain { Profile }

pub type Power = Int where -10_000 <= it <= 10_000  // hundredths of a dBW
pub type Need = Int where -20_000 <= it <= 20_000   // hundredths of a dBµV/m

pub data Budget { power: Power = 0, need: Need? = none }

// The field that's left, given the free-space field of one watt in dBµV/m.
pub fn Budget.field(self, free_field: F64, diffraction: Int) -> Int {
  hundredths.of(free_field) + @power - diffraction
}

// Any field will do if no need is given.
pub fn Budget.accepts(self, field: Int) -> Bool {
  need = @need else return true
  field >= need
}

pub type Distance = Int where it >= 1  // metres from the transmitter

pub data Receiver { distance: Distance, height: Mast }

pub Receiver is Shown {
  fn text(self) -> Text { "{@distance}:{metres(@height)}" }
}

pub Receiver is FromText {
  misfit = "must be DISTANCE:HEIGHT, with whole metres from 1 and a height from 0 to 10000"

  fn read(text: Str) -> Receiver? {
    (before, some(after)) = text.cut(':') else return none
    (distance, height) = (try Distance.of(try before.to_int()), try after.to_float())
    if not (0.0 <= height <= 10_000.0) { return none }
    Receiver { distance, height: hundredths.of(height) }
  }
}

pub fn Receiver.is_on(self, profile: Profile) -> Bool { @distance <= profile.length_in_metres() }

pub fn Receiver.point(self, profile: Profile) -> Point {
  require @is_on(profile)

  claim result.x <= profile.last_x() and not profile.is_below_ground(result)

  // It's at the nearest tick, and its height is counted from the lowest centimetre of air there.
  claim 2 * (result.x * profile.spacing - @distance * profile.stride).abs() <= profile.spacing
  claim every y: Y {
    profile.is_below_ground(Point { x: result.x, y }) == (y < result.y - @height)
  }

  x = profile.x_at(@distance)
  Point { x, y: profile.ground_at(x) + @height }
}

pub data Link { edges: List<Edge>, diffraction: Int, path_loss: Int, field: Int }

pub fn Link.to(site: Site, budget: Budget, point: Point) -> Link {
  proved require point.x <= site.profile.last_x(), not site.profile.is_below_ground(point)

  // The edges are in order, and add up to the loss that the picture has there.
  claim every i in 1..result.edges.size { result.edges[i - 1].point.x < result.edges[i].point.x }
  claim result.diffraction == result.edges.sum(edge => edge.loss)
  claim site.reading(point) == :air(result.diffraction)

  edges = site.edges_to(point)
  diffraction = edges.sum(edge => edge.loss)
  path_loss = hundredths.of(free_space.loss(site, point)) + diffraction
  field = budget.field(free_space.field(site, point), diffraction)
  Link { edges, diffraction, path_loss, field }
}

// In dBµV/m for one watt, at a point that has this loss. It isn't rounded, since it chooses a
// color.
pub fn field_strength(site: Site, point: Point, diffraction: Int) -> F64 {
  free_space.field(site, point) - hundredths.to_float(diffraction)
}

// The same verdict as a link's, for a point whose loss is already known.
pub fn is_served(site: Site, budget: Budget, point: Point, diffraction: Int) -> Bool {
  budget.need is none or budget.accepts(budget.field(free_space.field(site, point), diffraction))
}

// A report goes by a link, and a pixel by a reading and `is_served`.
pub proof fn report_and_picture_agree(site: Site, budget: Budget, point: Point) {
  require point.x <= site.profile.last_x(), not site.profile.is_below_ground(point)

  claim if Link.to(site, budget, point) returns link {
    if site.reading(point) returns reading {
      reading == :air(link.diffraction)
        and is_served(site, budget, point, link.diffraction) == budget.accepts(link.field)
    }
  }
}

// Two sites that differ only in K, or in having one, put a receiver at the same point. Its links
// differ only by their diffraction, and so not at all at depth 0.
pub proof fn curve_changes_only_diffraction(
  site: Site,
  other: Site,
  budget: Budget,
  receiver: Receiver,
) {
  require site.profile.heights == other.profile.heights
  require site.profile.spacing == other.profile.spacing, site.profile.stride == other.profile.stride
  require site.antenna == other.antenna, identical(site.frequency, other.frequency)
  require receiver.is_on(site.profile)

  spec point = receiver.point(site.profile)

  claim receiver.point(other.profile) == point
  claim if Link.to(site, budget, point) returns a {
    if Link.to(other, budget, point) returns b {
      a.path_loss - a.diffraction == b.path_loss - b.diffraction
        and a.field + a.diffraction == b.field + b.diffraction
        and if site.depth == 0 and other.depth == 0 { a == b }
    }
  }
}

// The harm would be to send a planner the wrong way. So a point that's served stays served with
// more power, a lower need or less loss.
pub proof fn a_better_link_stays_served(
  site: Site,
  point: Point,
  budget: Budget,
  loss: Size,
  better: Budget,
  less: Size,
) {
  require better.power >= budget.power, less <= loss
  require budget.need is some(need) and better.need is some(lower) and lower <= need

  claim if is_served(site, budget, point, loss) returns true {
    if is_served(site, better, point, less) returns verdict { verdict }
  }
}
