fn parse(text: Str) -> Heights {
  var parser = Parser.new()
  for line in text.lines() { parser.add(line) }
  parser.finish()
}

expect parse("12\n-3.5\n0.004\n1e3") == [1200, -350, 0, 100_000]
expect parse("# A hill\r\n\r\n 1 # the mast\r\n2\r\n") == [100, 200]
expect parse("-10000\n10000") == [-1_000_000, 1_000_000]

test "a line that isn't one height is refused, by its number" {
  word = each("hill", "1 2", "0,120", "nan", "inf", "12m")
  expect parse("# top\n1\n{word}\n") fails :not_a_height(3)
}

test "a height that isn't on earth is refused" {
  expect parse("1\n{each("10000.01", "-32768", "1e300")}") fails :out_of_range(2)
}

test "a profile has from two to a million and one heights" {
  expect parse(each("", "# nothing", "5\n")) fails :too_short
}

test "the longest profile" {
  expect parse("0\n".repeat(1_000_001)).size == 1_000_001
  expect parse("0\n".repeat(1_000_002)) fails :too_long
  expect ProfileError.too_long.message() == "a profile can have at most 1,000,001 heights"
}

test "heights that are written out read back the same" (heights: Heights) {
  expect parse(heights.map(height => (F64(height) / 100.0).to_fixed(2)).join("\n")) == heights
}

test "the ground runs straight between samples" {
  profile = Profile([0, 1000, 400], 30)
  expect profile.length_in_metres() == 60
  expect profile.metres(profile.last_x()) == 60.0
  for (x, ground) in [(0, 0), (250_000, 500), (500_000, 1000), (750_000, 700), (1_000_000, 400)] {
    expect profile.is_below_ground(Point { x, y: ground - 1 })
    expect not profile.is_below_ground(Point { x, y: ground })
  }
}
