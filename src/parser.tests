fn parse(text: Str) -> Heights {
  var parser = Parser.new()
  for line in text.lines() { parser.add(line) }
  parser.finish()
}

expect parse("12\n-3.5\n0.004\n1e3") == [1200, -350, 0, 100_000]
expect parse("# A hill\r\n\r\n 1 # the mast\r\n2\r\n") == [100, 200]
expect parse("-10000\n10000") == [-1_000_000, 1_000_000]
expect parse("-9998.994\n-9999.006\n9999") == [-999_899, -999_901, 999_900]

test "a line that isn't one height is refused, by its number" {
  word = each("hill", "1 2", "0,120", "nan", "inf", "12m")
  expect parse("# top\n1\n{word}\n") fails :not_a_height(3)
}

test "a height that isn't on earth is refused" {
  expect parse("1\n{each("10000.01", "-32768", "1e300")}") fails :out_of_range(2)
}

type Row = height | comment | blank | error_cell | no_data

// The ways to write each kind of row. Every height is 7 m.
fn Row.spellings(self) -> List<Text> {
  match self {
    :height => ["7", "\t7.0 ", "7#N/A", "7 # -9999"]
    :comment => ["#", "# N/A", " \t#\tnote", "#-9999", "##a", "#@", "#[", "#`", "#\{", "#Über"]
    :blank => ["", " ", "\t \u{c}"]
    :error_cell => ["#N/A", "#DIV/0!", " \t #REF!", "#A", "#Z", "\t#a", "#z 7"]
    :no_data => ["-9999", " -9999.00 # void", "-9.999e3", "-9998.996", "-9999.004"]
  }
}

// Every order of five rows is tried. Reading stops at the first row that shows a height to be
// missing, and a blank one shows nothing until a height follows it.
test "a profile is refused just when a height is missing, and otherwise keeps every height" {
  rows = List.filled_by(5, _ => each(Row.all))
  for turn in 0..10 {
    text = List
      .filled_by(5, i => {
        spellings = rows[i].spellings()
        spellings[(turn + i) % spellings.size]
      })
      .join("\n")
    expect verdict(text) == expected_verdict(rows)
  }
}

type Verdict = heights(List<Height>) | missing(line: Int) | refused(Text)

fn verdict(text: Str) -> Verdict {
  heights = parse(text) catch problem {
    (place, rest) = problem.message().cut_text(": a height seems to be missing")
    if rest is none { return :refused(place) }
    return :missing(place.trim_prefix("line ").to_int() else panic("it names no line"))
  }

  :heights(heights)
}

fn expected_verdict(rows: [Row]) -> Verdict {
  for last, row in rows {
    for i in 0..last {
      if rows[i] is :blank and rows[..i].has(:height) and row is :height | :no_data {
        return :missing(i + 1)
      }
    }

    if row is :error_cell | :no_data { return :missing(last + 1) }
  }

  count = rows.count(row => row is :height)
  if count < 2 { return :refused("a profile needs at least two heights") }
  :heights(List.filled(count, Height(700)))
}

test "a profile has from two to a million and one heights" {
  expect parse(each("", "# nothing", "5\n")) fails :too_short
}

test "the longest profile" {
  expect parse("0\n".repeat(1_000_001)).size == 1_000_001
  expect parse("0\n".repeat(1_000_002)) fails :too_long
  expect ProfileError.too_long.message() == "a profile can have at most 1,000,001 heights"
}

test "heights that are written out read back the same, unless one is -9999" (heights: Heights) {
  text = heights.map(height => (F64(height) / 100.0).to_fixed(2)).join("\n")
  expect verdict(text) == match heights.find(-999_900) {
    some(index) => :missing(index + 1)
    none => :heights(heights)
  }
}
