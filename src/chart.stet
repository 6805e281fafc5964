// The whole picture: the cross-section, with its axes, legend, mast and marks in the margins.
// Nothing is drawn over the section itself.
import shading { srgb }
import ./canvas { Canvas, Pixel, Side }
import ./deygout { Site }
import ./font
import ./geometry { metres }
import ./hundredths
import ./link { Budget, Receiver }
import ./section { Scale, Section, View }

const paper = srgb(0x14161f)
const ink = Pixel.of(srgb(0xc9ccda))
const mast_ink = Pixel.of(srgb(0x5fd0ff))
const receiver_ink = Pixel.of(srgb(0xffb347))

// A smaller picture has no margins.
const min_width = 480
const min_height = 200

// Everything around the section is measured in the font's dots. A dot is a pixel wide for each time
// that this size fits in the picture, and at least one.
const width_per_dot = 480
const height_per_dot = 240

// The margins, in dots.
const left_margin = 58    // the mast, and the heights' labels of up to 8 characters
const right_margin = 46   // the legend and its numbers
const top_margin = 20     // up to two lines of caption
const bottom_margin = 18  // the receivers, and the distances' labels

// The axes. Labels are measured out from the section, and stand clear of the arrowheads.
const tick_length = 3
const arrowhead_length = 5
const height_label_gap = arrowhead_length + 3
const distance_label_row = arrowhead_length + 1 + font.height / 2  // the label's middle
const min_height_step = 24  // from one tick to the next
const min_distance_step = 60  // the same, unless the labels are too long for it
const distance_label_gap = 13  // so that two labels stay more than a space apart

// The legend, measured rightward from the section.
const legend_left = 7
const legend_width = 8
const legend_right = legend_left + legend_width
const legend_tick_length = 2
const legend_number_left = legend_right + legend_tick_length + 2
const legend_step = 10  // decibels from one number to the next

// The middle of each line of the caption, measured down from the picture's top.
const caption_row = 9  // if it fits on one line
const upper_caption_row = 5
const lower_caption_row = 15
const caption_inset = 10  // from the end of a single line to the picture's right side

// Where the section is in the picture, and the width of a dot. All are in pixels.
data Frame { left: Int, top: Int, columns: Side, rows: Side, dot: Int }

// Returns none if the picture is too small to have margins.
fn Frame.of(width: Side, height: Side) -> Frame? {
  if width < min_width or height < min_height { return none }
  dot = max(min(width / width_per_dot, height / height_per_dot), 1)
  Frame {
    left: left_margin * dot,
    top: top_margin * dot,
    columns: width - (left_margin + right_margin) * dot,
    rows: height - (top_margin + bottom_margin) * dot,
    dot,
  }
}

fn Frame.right(self) -> Int { @left + @columns }
fn Frame.bottom(self) -> Int { @top + @rows }

// The row that shows a value, on an axis that runs up from `low` to `high`.
fn Frame.row_of(self, value: Int, low: Int, high: Int) -> Int {
  @top + min((high - value) * @rows / (high - low), @rows - 1)
}

fn Frame.column_of(self, distance: Int, length: Int) -> Int {
  @left + min(distance * @columns / length, @columns - 1)
}

// The multiples of a round step from `low` to `high`, with at most `most` steps in that range.
fn round_values(low: Int, high: Int, most: Int) -> List<Int> {
  var power = 1
  while 5 * power * most < high - low { power *= 10 }
  step = power
    * if power * most >= high - low { 1 } else if 2 * power * most >= high - low { 2 } else { 5 }
  first = low.ceil_div(step)
  List.filled_by(high.floor_div(step) - first + 1, i => (first + i) * step)
}

// Writes text that's centered on a row.
fn Frame.write(self, edit canvas: Canvas, text: Str, left: Int, row: Int) {
  font.draw(edit canvas, text, left, row - font.height * @dot / 2, @dot, ink)
}

// How far an arrowhead reaches to either side, at each pixel from its tip.
fn Frame.arrowhead(self) -> List<Int> { List.filled_by(arrowhead_length * @dot, i => i * 2 / 3) }

fn fits_left_margin(label: Str) -> Bool { height_label_gap + font.width(label) <= left_margin }

fn Frame.draw_heights(self, edit canvas: Canvas, view: View) {
  for y in round_values(view.bottom, view.top, @rows / (min_height_step * @dot)) {
    row = @row_of(y, view.bottom, view.top)
    number = "{metres(y)}"
    if not fits_left_margin(number) { continue }  // It would lose its minus sign.
    label = if fits_left_margin("{number} m") { "{number} m" } else { number }
    canvas.fill(@left - tick_length * @dot, row, tick_length * @dot, 1, ink)
    @write(edit canvas, label, @left - (height_label_gap + font.width(label)) * @dot, row)
  }
}

fn Frame.draw_distances(self, edit canvas: Canvas, length: Int) {
  room = max(font.width("{length / 1000} km") + distance_label_gap, min_distance_step)
  label_row = @bottom() + distance_label_row * @dot
  for distance in round_values(0, length, @columns / (room * @dot)) {
    column = @column_of(distance, length)
    label = if length < 2000 { "{distance} m" } else { "{F64(distance) / 1000.0} km" }
    canvas.fill(column, @bottom(), 1, tick_length * @dot, ink)
    @write(edit canvas, label, column - font.width(label) * @dot / 2, label_row)
  }
}

// An arrowhead under each receiver.
fn Frame.draw_receivers(self, edit canvas: Canvas, receivers: [Receiver], length: Int) {
  arrowhead = @arrowhead()
  for receiver in receivers {
    column = @column_of(receiver.distance, length)
    for from_tip, reach in arrowhead {
      canvas.fill(column - reach, @bottom() + from_tip, 2 * reach + 1, 1, receiver_ink)
    }
  }
}

fn Frame.draw_legend(self, edit canvas: Canvas, scale: Scale, budget: Budget) {
  left = @right() + legend_left * @dot
  for row in 0..@rows {
    drop = (F64(row) + 0.5) / F64(@rows) * F64(scale.strongest - scale.weakest)
    field = F64(scale.strongest) - drop
    color = scale.color(field, budget.accepts(budget.field(field, 0)))
    canvas.fill(left, @top + row, legend_width * @dot, 1, Pixel.of(color))
  }

  // The colors stay put, and the power slides the numbers along them. These ends are in hundredths,
  // as the power is.
  (low, high) = (100 * scale.weakest + budget.power, 100 * scale.strongest + budget.power)
  first = legend_step * low.ceil_div(100 * legend_step)
  for field in first..=high.floor_div(100) by legend_step {
    row = @row_of(100 * field, low, high)
    canvas.fill(@right() + legend_right * @dot, row, legend_tick_length * @dot, 1, ink)
    @write(edit canvas, "{field}", @right() + legend_number_left * @dot, row)
  }
}

// The mast stands against the section's left border, and is cut off by a low top.
fn Frame.draw_mast(self, edit canvas: Canvas, site: Site, view: View) {
  foot = @row_of(site.profile.heights[0], view.bottom, view.top)
  head = @row_of(site.antenna.y, view.bottom, view.top)
  canvas.fill(@left - @dot, max(head, @top), @dot, foot - max(head, @top), mast_ink)
  if site.antenna.y > view.top { return }
  for from_tip, reach in @arrowhead() {
    canvas.fill(@left - 1 - from_tip, head - reach, 1, 2 * reach + 1, mast_ink)
  }
}

fn site_caption(site: Site) -> Text {
  curve = if site.profile.k_factor is some(k) { ", k {hundredths.to_float(k)}" } else { "" }
  "{site.frequency.round_to(6)} MHz, mast {metres(site.mast)} m, depth {site.depth}{curve}"
}

fn legend_caption(budget: Budget) -> Text {
  power = if budget.power == 0 { "1 W" } else { "{hundredths.to_float(budget.power)} dBW" }
  unit = "dBµV/m at {power} EIRP"
  need = budget.need else return unit
  "{unit}, need {hundredths.to_float(need)}"
}

// Its two halves share a line if that leaves three spaces between them.
fn Frame.draw_caption(self, edit canvas: Canvas, site: Site, budget: Budget) {
  (settings, unit) = (site_caption(site), legend_caption(budget))
  unit_left = canvas.width - (font.width(unit) + caption_inset) * @dot
  if @left + font.width("{settings}   ") * @dot <= unit_left {
    @write(edit canvas, settings, @left, caption_row * @dot)
    @write(edit canvas, unit, unit_left, caption_row * @dot)
  } else {
    // The lower line stops short of the legend's top number.
    lower_left = @right() + (legend_right - font.width(unit)) * @dot
    @write(edit canvas, settings, @left, upper_caption_row * @dot)
    @write(edit canvas, unit, lower_left, lower_caption_row * @dot)
  }
}

pub fn draw(
  take site: Site,
  view: View,
  width: Side,
  height: Side,
  budget: Budget = Budget {},
  receivers: [Receiver] = [],
) -> Canvas {
  scale = Scale.of(site)
  with_margins = Frame.of(width, height)
  (columns, rows) = (with_margins?.columns else width, with_margins?.rows else height)
  section = Section { site, view, scale, columns, rows, budget }
  frame =
    with_margins else return Canvas(width, height, (column, row) => section.color(column, row))

  var canvas = Canvas(width, height, (column, row) => {
    is_inside = frame.left <= column < frame.right() and frame.top <= row < frame.bottom()
    if is_inside { section.color(column - frame.left, row - frame.top) } else { paper }
  })

  length = section.site.profile.length_in_metres()
  frame.draw_heights(edit canvas, view)
  frame.draw_receivers(edit canvas, receivers, length)
  frame.draw_distances(edit canvas, length)
  frame.draw_legend(edit canvas, scale, budget)
  frame.draw_mast(edit canvas, section.site, view)
  frame.draw_caption(edit canvas, section.site, budget)
  canvas
}
