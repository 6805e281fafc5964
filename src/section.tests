import ./canvas { Pixel }
import ./deygout { Mast }
import ./helpers { curved, is_green }
import ./hundredths
import ./link { Receiver }
import ./report
import ./terrain { Heights, Profile }

fn site_of(heights: Heights, mast: Mast) -> Site { Site(Profile(heights, 1000), mast, 900.0, 2) }

test "the view holds all the ground and the antenna" (heights: Heights, mast: Mast) {
  site = site_of(heights, mast)
  view = View.of(site, none) else panic("there's always a view")
  expect heights.all(height => view.bottom < height < view.top)
  expect site.antenna.y < view.top
}

test "the tallest view fits" {
  expect View.of(site_of([1_000_000, -1_000_000], 1_000_000), none)?.top == 3_000_000
}

test "level ground has 10 m of sky" { expect View.of(site_of([500, 500], 0), none)?.top == 1500 }

test "a chosen top has to show some air" {
  site = site_of([5000, 1000, 9000], 0)
  expect View.of(site, 1000) is none
  expect View.of(site, 2200) == View { bottom: 899, top: 2200 }
}

test "the scale is in round numbers" {
  expect Scale.of(site_of([0, 0], 0)) == Scale { weakest: 0, strongest: 100 }
}

test "the scale depends only on the profile's length" (
  heights: [terrain.Height; 3],
  mast: Mast,
  frequency: deygout.Megahertz,
  depth: deygout.Depth,
) {
  site = Site(Profile(copy heights[..], 6000), mast, frequency, depth)
  expect Scale.of(site) == Scale { weakest: -20, strongest: 80 }
}

// A row is a metre, and the ground climbs two of them in each column.
test "terrain is shaded by its depth and its slope, in pixels" {
  (site, view) = (site_of([0, 2000], 0), View { bottom: 0, top: 2000 })
  section = Section { site, view, scale: Scale.of(site), columns: 10, rows: 20 }
  expect section.color(5, 9) == palette.terrain(0.5, 2)
  expect section.color(5, 19) == palette.terrain(10.5, 2)
}

test "a pixel is green just when its middle is below the ground" (heights: Heights, mast: Mast) {
  site = site_of(heights, mast)
  view = View.of(site, none) else panic("there's always a view")
  section = Section { site, view, scale: Scale.of(site), columns: 16, rows: 9 }
  for column in 0..16 {
    for row in 0..9 {
      point = section.point(column, row)
      expect F64(point.x).is_near((F64(column) + 0.5) / 16.0 * F64(site.profile.last_x()), 0.501)
      expect F64(view.top - point.y)
        .is_near((F64(row) + 0.5) / 9.0 * F64(view.top - view.bottom), 0.501)
      pixel = Pixel.of(section.color(column, row))
      expect is_green(pixel) == site.profile.is_below_ground(point)
    }
  }
}

// Each pixel's middle is at a whole metre, so a receiver can stand there. The need is that
// receiver's field as the report prints it, or the next one up.
test "a pixel turns grey at just the need at which the report says it isn't served" {
  flat = Profile([4000, 0, 9000, 0, 7000, 0], 1000)
  site = Site(each(flat, curved(flat, 10)), 2000, 900.0, 2)
  (view, scale) = (View { bottom: -1000, top: 14_000 }, Scale.of(site))
  plain = Section { site, view, scale, columns: 20, rows: 10 }
  (power, excess) = (each(0, -351, 10_000), each(0, 1))
  for column in 0..20 {
    for row in 0..10 {
      point = plain.point(column, row)
      height = Mast.of(point.y - site.profile.ground_at(point.x)) else {
        needy = Section { ..plain, budget: Budget { power, need: 20_000 } }
        expect needy.color(column, row) == plain.color(column, row)
        continue
      }

      receivers = [Receiver { distance: 125 + 250 * column, height }]
      printed = report.text(site, Budget { power }, receivers).cut_text("field ").1?.cut(' ').0
      field = printed?.to_float() else panic("the report has a field")
      budget = Budget { power, need: link.Need(hundredths.of(field) + excess) }
      verdict = if excess == 0 { "margin 0.00 dB, served" } else { "margin -0.01 dB, not served" }
      expect report.text(site, budget, receivers).contains(verdict)
      color = Section { ..plain, budget }.color(column, row)
      expect if excess == 0 {
        color == plain.color(column, row)
      } else {
        color.r == color.g == color.b
      }
    }
  }
}
