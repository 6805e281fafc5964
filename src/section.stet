// The vertical cross-section: which point each pixel stands for, and what color it has.
import shading { Rgb }
import ./canvas { Side }
import ./deygout { Site }
import ./free_space
import ./geometry { Point, Y }
import ./link { Budget }
import ./palette

// The heights at the section's lower and upper borders.
pub data View { bottom: Y, top: Y } where bottom < top

// Shows all of the ground and the antenna with some room around them, unless a top is given.
// Returns none if that top isn't above the lowest ground.
pub fn View.of(site: Site, top: Y?) -> View? {
  claim (result is none)
    == (top is some(chosen) and every height in site.profile.heights { chosen <= height })
  claim if result is some(view) {
    every height in site.profile.heights { view.bottom < height } and match top {
      some(chosen) => view.top == chosen
      none => site.antenna.y < view.top
        and every height in site.profile.heights { height < view.top }
    }
  }

  var lowest = site.antenna.y, highest = site.antenna.y
  for height in site.profile.heights {
    (lowest, highest) = (min(lowest, height), max(highest, height))
  }

  relief = max(highest - lowest, 3000)  // Level ground still needs some sky.
  chosen_top = top else highest + relief / 3
  if chosen_top <= lowest { return none }
  View { bottom: lowest - (chosen_top - lowest) / 12 - 1, top: chosen_top }
}

// The field strengths at the ends of the color ramp, in dBµV/m for one watt.
pub data Scale { weakest: Int, strongest: Int }

// The scale depends only on the profile's length, so that pictures for different masts and
// frequencies can be compared. It ends about 30 dB above the free-space field at the far end.
pub fn Scale.of(site: Site) -> Scale {
  far_field = free_space.field_at_distance(F64(site.profile.length_in_metres()))
  tens = (far_field / 10.0).round().to_int() else panic("a profile's length is finite and positive")
  Scale { weakest: 10 * tens - 70, strongest: 10 * tens + 30 }
}

pub fn Scale.color(self, field: F64, is_served: Bool = true) -> Rgb {
  claim never panics

  fraction = F32((field - F64(@weakest)) / (F64(@strongest) - F64(@weakest)))
  if is_served { palette.field(fraction) } else { palette.unserved(fraction) }
}

pub data Section {
  site: Site,
  view: View,
  scale: Scale,
  columns: Side,
  rows: Side,
  budget: Budget = Budget {},
}

// The middle of a pixel, to the nearest tick and centimetre.
fn Section.point(self, column: Int, row: Int) -> Point {
  require 0 <= column < @columns, 0 <= row < @rows

  claim result.x <= @site.profile.last_x()
  claim is_middle(result.x, @site.profile.last_x(), column, @columns)
  claim is_middle(@view.top - result.y, @view.top - @view.bottom, row, @rows)

  Point {
    x: ((2 * column + 1) * @site.profile.last_x() + @columns) / (2 * @columns),
    y: @view.top - ((2 * row + 1) * (@view.top - @view.bottom) + @rows) / (2 * @rows),
  }
}

// If a length is cut into equal parts, the offset is within half a unit of that part's middle.
spec fn is_middle(offset: Int, length: Int, part: Int, parts: Int) -> Bool {
  -parts <= 2 * parts * offset - (2 * part + 1) * length <= parts
}

// How many pixels the point is under the surface.
fn Section.burial(self, point: Point) -> F32 {
  slope = @site.profile.slope_at(point.x)
  centimetres = F64(-slope.rise(point)) / F64(slope.to.x - slope.from.x)
  F32(centimetres * F64(@rows) / F64(@view.top - @view.bottom))
}

// How many rows the ground climbs in a column.
fn Section.steepness(self, column: Int) -> F32 {
  require 0 <= column < @columns

  claim never panics

  (before, after) = (@point(max(column - 1, 0), 0), @point(min(column + 1, @columns - 1), 0))
  (@burial(after) - @burial(before)) / 2
}

pub fn Section.color(self, column: Int, row: Int) -> Rgb {
  require 0 <= column < @columns, 0 <= row < @rows

  // A pixel is terrain if its middle is below the ground. Any other shows the field at its middle,
  // in grey if it isn't served.
  spec middle = @point(column, row)
  claim if @site.profile.is_below_ground(middle) {
    identical(result, palette.terrain(@burial(middle), @steepness(column)))
  } else {
    @site.reading(middle) is :air(loss)
      and identical(
        result,
        @scale.color(
          link.field_strength(@site, middle, loss),
          link.is_served(@site, @budget, middle, loss),
        ),
      )
  }

  point = @point(column, row)
  match @site.reading(point) {
    :ground => palette.terrain(@burial(point), @steepness(column))
    :air(loss) => @scale.color(
      link.field_strength(@site, point, loss),
      link.is_served(@site, @budget, point, loss),
    )
  }
}
