import ./deygout { Depth, Mast, Megahertz }
import ./geometry { Y }
import ./terrain { Height, Profile, Spacing }

expect round_values(0, 12_000, 8) == [0, 2000, 4000, 6000, 8000, 10_000, 12_000]
expect round_values(-130, 95, 5) == [-100, -50, 0, 50]
expect round_values(0, 1, 8) == [0, 1]

test "a small picture has no margins" {
  expect Frame.of(479, 600) is none and Frame.of(1200, 199) is none
}

fn expect_section_is_untouched(site: Site, view: View) {
  frame = Frame.of(480, 200) else panic("this is the smallest picture with margins")
  canvas = draw(site, view, 480, 200)
  section = Section { site, view, scale: Scale.of(site), columns: frame.columns, rows: frame.rows }
  for column in 0..frame.columns {
    for row in 0..frame.rows {
      expect canvas.get(frame.left + column, frame.top + row)
        == Pixel.of(section.color(column, row))
    }
  }
}

test "nothing is drawn over the section" {
  site = Site(Profile([1000, 0, 9000, 0], each(1, 1_000_000)), each(0, 3000), 900.0, 2)
  expect_section_is_untouched(site, View.of(site, each(none, 1, 2000)) else panic("there's air"))
}

test "any site can be labeled" (
  heights: [Height; 3],
  spacing: Spacing,
  mast: Mast,
  frequency: Megahertz,
  depth: Depth,
  top: Y?,
) {
  site = Site(Profile(copy heights[..], spacing), mast, frequency, depth)
  view = View.of(site, top) else return
  frame = Frame.of(480, 200) else panic("this is the smallest picture with margins")
  var canvas = Canvas(1, 1, (_, _) => paper)
  frame.draw_heights(edit canvas, view)
  frame.draw_distances(edit canvas, site.profile.length_in_metres())
  frame.draw_legend(edit canvas, Scale.of(site))
  frame.draw_mast(edit canvas, site, view)
  frame.draw_titles(edit canvas, site)
}

// The antenna is 30 m up on the first sample, and the view is one metre to a row.
test "the mast, the ticks and the legend line up with the section" {
  site = Site(Profile([2000, 0], 1000), 3000, 900.0, 2)
  canvas = draw(site, View { bottom: -6200, top: 10_000 }, 480, 200)
  mast_rows = List.filled_by(200, row => row).filter(row => canvas.get(57, row) == mast_ink)
  expect (mast_rows.first(), mast_rows.last()) == (some(20 + 50), some(20 + 79))
  expect canvas.get(56, 20 + 100) == ink           // 0 m
  expect canvas.get(58 + 376 * 2 / 5, 182) == ink  // 400 m
  expect canvas.get(444, 20 + 40) == Pixel.of(Scale.of(site).color(75.0))
}
