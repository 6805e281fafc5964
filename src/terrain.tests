import ./helpers { curved }

fn parse(text: Str) -> Heights {
  var parser = Parser.new()
  for line in text.lines() { parser.add(line) }
  parser.finish()
}

expect parse("12\n-3.5\n0.004\n1e3") == [1200, -350, 0, 100_000]
expect parse("# A hill\r\n\r\n 1 # the mast\r\n2\r\n") == [100, 200]
expect parse("-10000\n10000") == [-1_000_000, 1_000_000]
expect parse("-9998.994\n-9999.006\n9999") == [-999_899, -999_901, 999_900]

test "a line that isn't one height is refused, by its number" {
  word = each("hill", "1 2", "0,120", "nan", "inf", "12m")
  expect parse("# top\n1\n{word}\n") fails :not_a_height(3)
}

test "a height that isn't on earth is refused" {
  expect parse("1\n{each("10000.01", "-32768", "1e300")}") fails :out_of_range(2)
}

type Row = height | comment | blank | error_cell | no_data

// The ways to write each kind of row. Every height is 7 m.
fn Row.spellings(self) -> List<Text> {
  match self {
    :height => ["7", "\t7.0 ", "7#N/A", "7 # -9999"]
    :comment => ["#", "# N/A", " \t#\tnote", "#-9999", "##a", "#@", "#[", "#`", "#\{", "#Über"]
    :blank => ["", " ", "\t \u{c}"]
    :error_cell => ["#N/A", "#DIV/0!", " \t #REF!", "#A", "#Z", "\t#a", "#z 7"]
    :no_data => ["-9999", " -9999.00 # void", "-9.999e3", "-9998.996", "-9999.004"]
  }
}

// Every order of five rows is tried. Reading stops at the first row that shows a height to be
// missing, and a blank one shows nothing until a height follows it.
test "a profile is refused just when a height is missing, and otherwise keeps every height" {
  rows = List.filled_by(5, _ => each(Row.all))
  for turn in 0..10 {
    text = List
      .filled_by(5, i => {
        spellings = rows[i].spellings()
        spellings[(turn + i) % spellings.size]
      })
      .join("\n")
    expect verdict(text) == expected_verdict(rows)
  }
}

type Verdict = heights(List<Height>) | missing(line: Int) | refused(Text)

fn verdict(text: Str) -> Verdict {
  heights = parse(text) catch problem {
    (place, rest) = problem.message().cut_text(": a height seems to be missing")
    if rest is none { return :refused(place) }
    return :missing(place.trim_prefix("line ").to_int() else panic("it names no line"))
  }

  :heights(heights)
}

fn expected_verdict(rows: [Row]) -> Verdict {
  for last, row in rows {
    for i in 0..last {
      if rows[i] is :blank and rows[..i].has(:height) and row is :height | :no_data {
        return :missing(i + 1)
      }
    }

    if row is :error_cell | :no_data { return :missing(last + 1) }
  }

  count = rows.count(row => row is :height)
  if count < 2 { return :refused("a profile needs at least two heights") }
  :heights(List.filled(count, Height(700)))
}

test "a profile has from two to a million and one heights" {
  expect parse(each("", "# nothing", "5\n")) fails :too_short
}

test "the longest profile" {
  expect parse("0\n".repeat(1_000_001)).size == 1_000_001
  expect parse("0\n".repeat(1_000_002)) fails :too_long
  expect ProfileError.too_long.message() == "a profile can have at most 1,000,001 heights"
}

test "heights that are written out read back the same, unless one is -9999" (heights: Heights) {
  text = heights.map(height => (F64(height) / 100.0).to_fixed(2)).join("\n")
  expect verdict(text) == match heights.find(-999_900) {
    some(index) => :missing(index + 1)
    none => :heights(heights)
  }
}

test "the ground runs straight between samples" {
  profile = Profile([0, 1000, 400], 30)
  expect profile.length_in_metres() == 60
  expect profile.metres(profile.last_x()) == 60.0
  for (x, ground) in [(0, 0), (250_000, 500), (500_000, 1000), (750_000, 700), (1_000_000, 400)] {
    expect profile.is_below_ground(Point { x, y: ground - 1 })
    expect not profile.is_below_ground(Point { x, y: ground })
  }
}

test "a distance is rounded to the nearest tick" {
  profile = Profile([0, 0, 0], 750_000)  // A tick is 1.5 m.
  expect [0, 1, 2, 3, 4, 1_500_000].map(distance => Int(profile.x_at(distance)))
    == [0, 1, 1, 2, 3, 1_000_000]
}

test "ground between samples is rounded up, even below sea level" {
  profile = Profile([0, 10, -10], 30)
  expect [0, 1, 50_000, 500_000, 500_001, 999_999, 1_000_000].map(x => Int(profile.ground_at(x)))
    == [0, 1, 1, 10, 10, -9, -10]
}

fn level_ground(samples: Size, spacing: Spacing) -> Profile {
  Profile(List.filled(samples, Height(0)), spacing)
}

// In centimetres, at each sample.
fn drops(take flat: Profile, k_factor: KFactor) -> List<Int>? {
  profile = try flat.curved(k_factor)
  List.filled_by(profile.heights.size, i => -profile.lowered(profile.sample(i)).y)
}

test "the curve lowers a sample by the square of its distance" {
  expect drops(level_ground(3, 25_000), 133) == [0, 3688, 14_752]
}

// At 6,371 m it's 31.855 m, and at three times that distance it's 286.695 m.
test "half a centimetre is rounded up" {
  expect drops(level_ground(4, 6371), 10) == [0, 3186, 12_742, 28_670]
}

test "a point between samples is lowered by its own distance" {
  profile = curved(level_ground(2, 50_000), 133)
  expect profile.lowered(Point { x: 500_000, y: 1000 }) == Point { x: 500_000, y: 1000 - 3688 }
}

test "a flat earth lowers nothing" (x: X, y: Height, spacing: Spacing) {
  expect level_ground(2, spacing).lowered(Point { x, y }) == Point { x, y }
}

// Before rounding, the first is 10,000.0044 m and the second is 10,000.0057 m.
test "the last sample may be lowered by 10,000.00 m, and no more" {
  expect drops(level_ground(2, 133_562), 14) == [0, 1_000_000]
  expect drops(level_ground(2, 225_761), 40) is none
  expect drops(level_ground(1_000_001, 1_000_000), each(10, 10_000)) is none
}
