import ./deygout { Depth, Mast, Megahertz }
import ./geometry { Y }
import ./helpers { curved, is_green, is_grey }
import ./labels
import ./terrain { Height, Profile, Spacing }

fn frame_of(width: Side, height: Side) -> Frame {
  Frame.of(width, height) else panic("a picture of this size has margins")
}

// The smallest picture that has margins. Its section is 376 columns by 162 rows.
const small_frame = frame_of(480, 200)

// In that section, a row of this view is a metre.
const metre_view = View { bottom: -6200, top: 10_000 }

fn blank(width: Side, height: Side) -> (Canvas, Frame) {
  (Canvas(width, height, (_, _) => paper), frame_of(width, height))
}

// Reading the labels back out of the pixels.

// Each tick under the section, as its column in the section and the label that's centered on it.
fn distance_ticks(canvas: Canvas, frame: Frame) -> List<(Int, Text)> {
  found = labels.on_row(canvas, frame.bottom() + 9 * frame.dot, 0, canvas.width, frame.dot, ink)
  columns = List
    .filled_by(frame.columns, column => column)
    .filter(column => canvas.get(frame.left + column, frame.bottom()) == ink)
  expect found.size == columns.size
  List.filled_by(columns.size, i => {
    expect (found[i].left + found[i].right) / 2 == frame.left + columns[i]
    (columns[i], found[i].text)
  })
}

// Each tick in a column of the picture, as its row in the section and the label that's level with
// it.
fn side_ticks(canvas: Canvas, frame: Frame, column: Int, from: Int, to: Int) -> List<(Int, Text)> {
  List
    .filled_by(frame.rows, row => row)
    .filter(row => canvas.get(column, frame.top + row) == ink)
    .map(row => {
      found = labels.on_row(canvas, frame.top + row, from, to, frame.dot, ink)
      (row, found.map(label => label.text).join("|"))
    })
}

fn height_ticks(canvas: Canvas, frame: Frame) -> List<(Int, Text)> {
  side_ticks(canvas, frame, frame.left - 3 * frame.dot, 0, frame.left - 8 * frame.dot)
}

fn legend_ticks(canvas: Canvas, frame: Frame) -> List<(Int, Text)> {
  side_ticks(canvas, frame, frame.right() + 15 * frame.dot, frame.right(), canvas.width)
}

fn captions(canvas: Canvas, row: Int, dot: Int = 1) -> List<Text> {
  labels.on_row(canvas, row * dot, 0, canvas.width, dot, ink).map(label => label.text)
}

fn number(text: Str) -> F64 { text.to_float() else panic("{text} isn't a number") }

// The picture as a whole.

test "a small picture has no margins" {
  expect Frame.of(479, 600) is none and Frame.of(1200, 199) is none
}

fn expect_section_is_untouched(site: Site, view: View) {
  canvas = draw(site, view, 480, 200)
  section = Section {
    site,
    view,
    scale: Scale.of(site),
    columns: small_frame.columns,
    rows: small_frame.rows,
  }

  for column in 0..small_frame.columns {
    for row in 0..small_frame.rows {
      expect canvas.get(small_frame.left + column, small_frame.top + row)
        == Pixel.of(section.color(column, row))
    }
  }
}

test "nothing is drawn over the section" {
  site = Site(Profile([1000, 0, 9000, 0], each(1, 1_000_000)), each(0, 3000), 900.0, 2)
  expect_section_is_untouched(site, View.of(site, each(none, 1, 2000)) else panic("there's air"))
}

test "any site can be labeled" (
  heights: [Height; 3],
  spacing: Spacing,
  mast: Mast,
  frequency: Megahertz,
  depth: Depth,
  top: Y?,
  budget: Budget,
) {
  site = Site(Profile(copy heights[..], spacing), mast, frequency, depth)
  view = View.of(site, top) else return
  var canvas = Canvas(1, 1, (_, _) => paper)
  small_frame.draw_heights(edit canvas, view)
  small_frame.draw_distances(edit canvas, site.profile.length_in_metres())
  small_frame.draw_legend(edit canvas, Scale.of(site), budget)
  small_frame.draw_mast(edit canvas, site, view)
  small_frame.draw_caption(edit canvas, site, budget)
}

// The antenna is 30 m up on the first sample.
test "the mast, the ticks and the legend line up with the section" {
  site = Site(Profile([2000, 0], 1000), 3000, 900.0, 2)
  canvas = draw(site, metre_view, 480, 200)
  mast_rows = List.filled_by(200, row => row).filter(row => canvas.get(57, row) == mast_ink)
  expect (mast_rows.first(), mast_rows.last()) == (some(20 + 50), some(20 + 79))
  expect canvas.get(56, 20 + 100) == ink           // 0 m
  expect canvas.get(58 + 376 * 2 / 5, 182) == ink  // 400 m
  expect canvas.get(444, 20 + 40) == Pixel.of(Scale.of(site).color(75.0))
}

test "what the labels of a whole picture say" {
  site = Site(Profile([2000, 0, 0], 6000), 3050, 433.92, 3)
  canvas = draw(site, metre_view, 480, 200)
  expect labels.on_row(canvas, 9, 0, 480, 1, ink).map(label => label.text)
    == ["433.92 MHz, mast 30.5 m, depth 3", "dBµV/m at 1 W EIRP"]
  expect distance_ticks(canvas, small_frame) == [
    (0, "0 km"),
    (62, "2 km"),
    (125, "4 km"),
    (188, "6 km"),
    (250, "8 km"),
    (313, "10 km"),
    (375, "12 km"),
  ]

  // The antenna covers the tick at 50 m.
  expect height_ticks(canvas, small_frame) == [(0, "100 m"), (100, "0 m"), (150, "-50 m")]
  expect legend_ticks(canvas, small_frame).map(tick => tick.1).join(" ")
    == "80 70 60 50 40 30 20 10 0 -10 -20"
}

// The axes.

expect round_values(0, 12_000, 8) == [0, 2000, 4000, 6000, 8000, 10_000, 12_000]
expect round_values(-130, 95, 5) == [-100, -50, 0, 50]
expect round_values(0, 1, 8) == [0, 1]

fn expect_true_distances(length: Int, width: Side, height: Side) {
  var (canvas, frame) = blank(width, height)
  frame.draw_distances(edit canvas, length)
  ticks = distance_ticks(canvas, frame)
  expect ticks.size >= 2
  for (column, label) in ticks {
    (digits, unit) = label.cut(' ')
    expect unit == if length < 2000 { "m" } else { "km" }
    distance = number(digits) * if unit == "km" { 1000.0 } else { 1.0 }
    expect (distance / F64(length) * F64(frame.columns)).is_near(F64(column) + 0.5, 0.501)
  }
}

test "each distance is labeled where it is" (spacing: Spacing, steps: Spacing) {
  expect_true_distances(spacing * steps, 480, 200)
}

test "distances at the ends of the range, and where the unit changes" {
  (width, height) = each((480, 200), (1200, 600))
  expect_true_distances(each(1, 1999, 2000, 2500, 12_000_000_000, 1_000_000_000_000), width, height)
}

fn expect_true_heights(view: View, width: Side, height: Side) {
  var (canvas, frame) = blank(width, height)
  frame.draw_heights(edit canvas, view)
  ticks = height_ticks(canvas, frame)
  expect not ticks.is_empty()
  for (row, label) in ticks {
    drop = F64(view.top) - 100.0 * number(label.trim_suffix(" m"))
    expect (drop / F64(view.top - view.bottom) * F64(frame.rows)).is_near(F64(row) + 0.5, 0.501)
  }
}

fn view_above(ground: Height, top: Y?) -> View? {
  View.of(Site(Profile([ground, ground], 1), 0, 900.0, 2), top)
}

test "each height is labeled where it is" (ground: Height, top: Y?) {
  expect_true_heights(view_above(ground, top) else return, 480, 200)
}

test "heights at the ends of the range" {
  (width, height) = each((480, 200), (1200, 600))
  (ground, top) = each((-1_000_000, -999_999), (-1_000_000, 3_000_000), (1_000_000, 1_000_001))
  expect_true_heights(view_above(ground, top) else panic("there's air"), width, height)
}

// The mast and the receivers.

test "an antenna that's above the top isn't drawn" {
  site = Site(Profile([2000, 0], 1000), 8100, 900.0, 2)
  canvas = draw(site, metre_view, 480, 200)
  expect canvas.get(57, 20) == mast_ink
  for row in 0..200 { expect canvas.get(56, row) != mast_ink }
}

test "each receiver is marked under the section, and nothing else is covered" {
  (width, height) = each((480, 200), (960, 480), (1440, 720))
  site = Site(Profile([2000, 0, 0], 6000), 3050, 433.92, 0)
  view = View { bottom: -1, top: 10_000 }  // The label of 0 m is as low as one can be.
  receivers = [1, 3000, 4000, 12_000].map(distance => Receiver { distance, height: 0 })
  plain = draw(site, view, width, height)
  canvas = draw(site, view, width, height, Budget {}, receivers)
  frame = frame_of(width, height)
  var feet = List<Int>()
  for column in 0..width {
    for row in 0..height {
      if canvas.get(column, row) == plain.get(column, row) { continue }
      expect row >= frame.bottom() and plain.get(column, row) == Pixel.of(paper)
      if row == frame.bottom() + 5 * frame.dot - 1 { feet.push(column - frame.left) }
    }
  }

  size = feet.size / 4
  expect size >= 5
  expect feet.chunks(size).map(foot => foot[size / 2])
    == [0, frame.columns / 4, frame.columns / 3, frame.columns - 1]
}

// The legend.

// This is what a planner does with the picture. The pixel's middle is 9,002 m out and 10 m up, and
// so is 9,002 m from the antenna, where a watt gives 55.7 dBµV/m. The ridge is 140 m above that
// path, so v is 4.2 and the loss is 25.3 dB.
test "a color that's looked up in the legend gives the field that's worked out by hand" {
  (depth, field) = each((0, 55.7), (1, 30.4))
  heights: List<Height> = [0, 0, 0, 0, 0, 15_000, 0, 0, 0, 0, 0]
  site = Site(Profile(heights, 1000), 1000, 299.792458, depth)
  canvas = draw(site, View { bottom: -5150, top: 31_050 }, 480, 400)
  frame = frame_of(480, 400)
  seen = canvas.get(frame.left + 338, frame.top + 300)
  row = List
      .filled_by(frame.rows, row => canvas.get(frame.right() + 10, frame.top + row))
      .find_min_by(key => difference(key, seen))
    else panic("the legend has rows")
  ticks = legend_ticks(canvas, frame)
  below = ticks.partition_point(tick => tick.0 <= row)
  (upper, lower) = (ticks[below - 1], ticks[below])
  share = F64(row - upper.0) / F64(lower.0 - upper.0)
  expect (number(upper.1) + share * (number(lower.1) - number(upper.1))).is_near(field, 0.3)
}

fn difference(a: Pixel, b: Pixel) -> Int {
  (Int(a.red) - b.red).abs() + (Int(a.green) - b.green).abs() + (Int(a.blue) - b.blue).abs()
}

// At one watt the legend runs from 80 down to -20, over 162 rows.
test "the power moves the legend's numbers and is in the caption, but changes no color" {
  (power, caption, first_row, numbers) = each(
    (1000, "10 dBW", 0, "90 80 70 60 50 40 30 20 10 0 -10"),
    (-350, "-3.5 dBW", 10, "70 60 50 40 30 20 10 0 -10 -20"),
    (1, "0.01 dBW", 0, "80 70 60 50 40 30 20 10 0 -10"),
    (-10_000, "-100 dBW", 0, "-20 -30 -40 -50 -60 -70 -80 -90 -100 -110 -120"),
  )
  site = Site(Profile([2000, 9000, 0], 6000), 3050, 433.92, 3)
  (plain, canvas) =
    (draw(site, metre_view, 480, 200), draw(site, metre_view, 480, 200, Budget { power }))
  expect captions(canvas, 9) == ["433.92 MHz, mast 30.5 m, depth 3", "dBµV/m at {caption} EIRP"]
  ticks = legend_ticks(canvas, small_frame)
  expect ticks[0].0 == first_row and ticks.map(tick => tick.1).join(" ") == numbers
  for row in small_frame.top..200 {
    for column in 0..small_frame.right() + 15 {
      expect canvas.get(column, row) == plain.get(column, row)
    }
  }
}

// At 10 dBW the legend runs from 90 down to -10 over 162 rows, so 40 is after the 81st.
test "the legend is grey below the need, which the caption gives" {
  site = Site(Profile([2000, 9000, 0], 6000), 2000, 900.0, 2)
  plain = draw(site, metre_view, 480, 200)
  canvas = draw(site, metre_view, 480, 200, Budget { power: 1000, need: 4000 })
  expect captions(canvas, 9) == ["900 MHz, mast 20 m, depth 2", "dBµV/m at 10 dBW EIRP, need 40"]
  for row in 20..182 {
    pixel = canvas.get(444, row)
    expect if row < 20 + 81 { pixel == plain.get(444, row) } else { is_grey(pixel) }
  }
}

// The caption.

test "captions that don't fit on one line take two" {
  site = Site(Profile([0, 0], 1000), 999_999, 2_999_999.999999, 100)
  dot = each(1, 2, 3)
  var (canvas, frame) = blank(480 * dot, 240 * dot)
  frame.draw_caption(edit canvas, site, Budget { power: -9999, need: -19_999 })
  expect captions(canvas, 5, dot) == ["2999999.999999 MHz, mast 9999.99 m, depth 100"]
  expect captions(canvas, 15, dot) == ["dBµV/m at -99.99 dBW EIRP, need -199.99"]

  // At one watt and with no need, they always fit.
  (canvas, frame) = blank(480 * dot, 240 * dot)
  frame.draw_caption(edit canvas, site, Budget {})
  expect captions(canvas, 9, dot).size == 2
}

test "the caption gives K, and the axes, the legend and the hills stay put" {
  (k_factor, text) = each((133, "1.33"), (10, "0.1"), (10_000, "100"))
  flat = Profile([2000, 9000, 0], 25_000)
  plain = draw(Site(flat, 2000, 900.0, 2), metre_view, 480, 200)
  canvas = draw(Site(curved(flat, k_factor), 2000, 900.0, 2), metre_view, 480, 200)
  expect captions(canvas, 9) == ["900 MHz, mast 20 m, depth 2, k {text}", "dBµV/m at 1 W EIRP"]
  for row in small_frame.top..200 {
    for column in 0..480 {
      (before, after) = (plain.get(column, row), canvas.get(column, row))
      is_inside = small_frame.left <= column < small_frame.right() and row < small_frame.bottom()
      if not is_inside or is_green(before) or is_green(after) { expect after == before }
    }
  }
}

test "the longest caption with K fits the smallest picture" {
  site = Site(curved(Profile([0, 0], 1000), 9999), 999_999, 2_999_999.999999, 100)
  var (canvas, frame) = blank(480, 200)
  frame.draw_caption(edit canvas, site, Budget {})
  expect captions(canvas, 5) == ["2999999.999999 MHz, mast 9999.99 m, depth 100, k 99.99"]
  expect captions(canvas, 15) == ["dBµV/m at 1 W EIRP"]
}
