import shading { black, white }

test "text is drawn dot by dot" {
  var canvas = Canvas(width("-4") * 2, height * 2, (_, _) => black)
  draw(edit canvas, "-4", 0, 0, 2, Pixel.of(white))
  rows = List.filled_by(7, row => {
    List
      .filled_by(11, column => canvas.get(2 * column + 1, 2 * row + 1))
      .map(pixel => if pixel.red > 0 { "#" } else { "." })
      .join("")
  })

  expect rows == [
    ".........#.",
    "........##.",
    ".......#.#.",
    ".###..#..#.",
    "......#####",
    ".........#.",
    ".........#.",
  ]
}

fn sketch(text: Str, rows: Int) -> List<Text> {
  var canvas = Canvas(width(text), rows, (_, _) => black)
  draw(edit canvas, text, 0, 0, 1, Pixel.of(white))
  List.filled_by(rows, row => {
    List
      .filled_by(canvas.width, column => if canvas.get(column, row).red > 0 { "#" } else { "." })
      .join("")
  })
}

// The tests that read labels use this same font, so they wouldn't notice a 6 that looked like a 9.
test "each digit looks like itself" {
  expect sketch("0123456789.-", height) == [
    ".###....#....###...###.....#..#####...##..#####..###...###.............",
    "#...#..##...#...#.#...#...##..#......#........#.#...#.#...#............",
    "#...#...#.......#.....#..#.#..####..#........#..#...#.#...#............",
    "#...#...#......#....##..#..#......#.####....#....###...####........###.",
    "#...#...#.....#.......#.#####.....#.#...#..#....#...#.....#............",
    "#...#...#....#....#...#....#..#...#.#...#..#....#...#....#...##........",
    ".###...###..#####..###.....#...###...###...#.....###...##....##........",
  ]
}

test "a small p hangs below the line" {
  expect sketch("Pep", height + 3) == [
    "####.............",
    "#...#............",
    "#...#..###..####.",
    "####..#...#.#...#",
    "#.....#####.#...#",
    "#.....#.....#...#",
    "#......###..####.",
    "............#....",
    "............#....",
    ".................",
  ]
}
