// The whole picture: the cross-section, with its axes, legend, mast and marks in the margins.
// Nothing is drawn over the section itself.
import shading { srgb }
import ./canvas { Canvas, Pixel, Side }
import ./deygout { Site }
import ./font
import ./geometry { metres }
import ./hundredths
import ./link { Budget, Receiver }
import ./section { Scale, Section, View }

const paper = srgb(0x14161f)
const ink = Pixel.of(srgb(0xc9ccda))
const mast_ink = Pixel.of(srgb(0x5fd0ff))
const receiver_ink = Pixel.of(srgb(0xffb347))

// Where the section is in the picture. Everything around it is measured in the font's dots.
data Frame { left: Int, top: Int, columns: Side, rows: Side, dot: Int }

// Returns none if the picture is too small to have margins.
fn Frame.of(width: Side, height: Side) -> Frame? {
  if width < 480 or height < 200 { return none }
  dot = max(min(width / 480, height / 240), 1)
  Frame { left: 58 * dot, top: 20 * dot, columns: width - 104 * dot, rows: height - 38 * dot, dot }
}

fn Frame.right(self) -> Int { @left + @columns }
fn Frame.bottom(self) -> Int { @top + @rows }

// The row that shows a value, on an axis that runs up from `low` to `high`.
fn Frame.row_of(self, value: Int, low: Int, high: Int) -> Int {
  @top + min((high - value) * @rows / (high - low), @rows - 1)
}

fn Frame.column_of(self, distance: Int, length: Int) -> Int {
  @left + min(distance * @columns / length, @columns - 1)
}

// The multiples of a round step from `low` to `high`, with at most `most` steps in that range.
fn round_values(low: Int, high: Int, most: Int) -> List<Int> {
  var power = 1
  while 5 * power * most < high - low { power *= 10 }
  step = power
    * if power * most >= high - low { 1 } else if 2 * power * most >= high - low { 2 } else { 5 }
  first = low.ceil_div(step)
  List.filled_by(high.floor_div(step) - first + 1, i => (first + i) * step)
}

// Writes text that's centered on a row.
fn Frame.write(self, edit canvas: Canvas, text: Str, left: Int, row: Int) {
  font.draw(edit canvas, text, left, row - font.height * @dot / 2, @dot, ink)
}

fn Frame.draw_heights(self, edit canvas: Canvas, view: View) {
  for y in round_values(view.bottom, view.top, @rows / (24 * @dot)) {
    row = @row_of(y, view.bottom, view.top)
    number = "{metres(y)}"

    // The margin holds 8 characters, and a longer number would lose its minus sign.
    if number.size > 8 { continue }
    label = if number.size <= 6 { "{number} m" } else { number }
    canvas.fill(@left - 3 * @dot, row, 3 * @dot, 1, ink)
    @write(edit canvas, label, @left - (8 + font.width(label)) * @dot, row)
  }
}

fn Frame.draw_distances(self, edit canvas: Canvas, length: Int) {
  room = max(font.width("{length / 1000} km") + 13, 60)  // Labels stay more than a space apart.
  for distance in round_values(0, length, @columns / (room * @dot)) {
    column = @column_of(distance, length)
    label = if length < 2000 { "{distance} m" } else { "{F64(distance) / 1000.0} km" }
    canvas.fill(column, @bottom(), 1, 3 * @dot, ink)
    @write(edit canvas, label, column - font.width(label) * @dot / 2, @bottom() + 9 * @dot)
  }
}

// An arrowhead under each receiver, which ends above the distances' labels.
fn Frame.draw_receivers(self, edit canvas: Canvas, receivers: [Receiver], length: Int) {
  for receiver in receivers {
    column = @column_of(receiver.distance, length)
    for i in 0..5 * @dot {
      canvas.fill(column - i * 2 / 3, @bottom() + i, i * 2 / 3 * 2 + 1, 1, receiver_ink)
    }
  }
}

fn Frame.draw_legend(self, edit canvas: Canvas, scale: Scale, budget: Budget) {
  left = @right() + 7 * @dot
  for row in 0..@rows {
    drop = (F64(row) + 0.5) / F64(@rows) * F64(scale.strongest - scale.weakest)
    field = F64(scale.strongest) - drop
    color = scale.color(field, budget.accepts(budget.field(field, 0)))
    canvas.fill(left, @top + row, 8 * @dot, 1, Pixel.of(color))
  }

  // The colors stay put, and the power slides the numbers along them.
  (low, high) = (100 * scale.weakest + budget.power, 100 * scale.strongest + budget.power)
  for field in 10 * low.ceil_div(1000)..=high.floor_div(100) by 10 {
    row = @row_of(100 * field, low, high)
    canvas.fill(left + 8 * @dot, row, 2 * @dot, 1, ink)
    @write(edit canvas, "{field}", left + 12 * @dot, row)
  }
}

// The mast stands against the section's left border, and is cut off by a low top.
fn Frame.draw_mast(self, edit canvas: Canvas, site: Site, view: View) {
  foot = @row_of(site.profile.heights[0], view.bottom, view.top)
  head = @row_of(site.antenna.y, view.bottom, view.top)
  canvas.fill(@left - @dot, max(head, @top), @dot, foot - max(head, @top), mast_ink)
  if site.antenna.y > view.top { return }
  for i in 0..5 * @dot {
    canvas.fill(@left - 1 - i, head - i * 2 / 3, 1, i * 2 / 3 * 2 + 1, mast_ink)
  }
}

fn legend_title(budget: Budget) -> Text {
  power = if budget.power == 0 { "1 W" } else { "{hundredths.to_float(budget.power)} dBW" }
  title = "dBµV/m at {power} EIRP"
  need = budget.need else return title
  "{title}, need {hundredths.to_float(need)}"
}

fn Frame.draw_titles(self, edit canvas: Canvas, site: Site, budget: Budget) {
  mast = metres(site.antenna.y - site.profile.heights[0])
  curve = if site.profile.k_factor is some(k) { ", k {hundredths.to_float(k)}" } else { "" }
  settings = "{site.frequency.round_to(6)} MHz, mast {mast} m, depth {site.depth}{curve}"
  unit = legend_title(budget)
  unit_left = canvas.width - (font.width(unit) + 10) * @dot
  if @left + font.width("{settings}   ") * @dot <= unit_left {
    @write(edit canvas, settings, @left, 9 * @dot)
    @write(edit canvas, unit, unit_left, 9 * @dot)
  } else {
    // The lower line stops short of the legend's top number.
    @write(edit canvas, settings, @left, 5 * @dot)
    @write(edit canvas, unit, @right() + (15 - font.width(unit)) * @dot, 15 * @dot)
  }
}

pub fn draw(
  take site: Site,
  view: View,
  width: Side,
  height: Side,
  budget: Budget = Budget {},
  receivers: [Receiver] = [],
) -> Canvas {
  scale = Scale.of(site)
  frame = Frame.of(width, height) else {
    section = Section { site, view, scale, columns: width, rows: height, budget }
    return Canvas(width, height, (column, row) => section.color(column, row))
  }

  section = Section { site, view, scale, columns: frame.columns, rows: frame.rows, budget }
  var canvas = Canvas(width, height, (column, row) => {
    is_inside = frame.left <= column < frame.right() and frame.top <= row < frame.bottom()
    if is_inside { section.color(column - frame.left, row - frame.top) } else { paper }
  })

  length = section.site.profile.length_in_metres()
  frame.draw_heights(edit canvas, view)
  frame.draw_receivers(edit canvas, receivers, length)
  frame.draw_distances(edit canvas, length)
  frame.draw_legend(edit canvas, scale, budget)
  frame.draw_mast(edit canvas, section.site, view)
  frame.draw_titles(edit canvas, section.site, budget)
  canvas
}
