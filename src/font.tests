import shading { black, white }

test "text is drawn dot by dot" {
  var canvas = Canvas(width("-4") * 2, height * 2, (_, _) => black)
  draw(edit canvas, "-4", 0, 0, 2, Pixel.of(white))
  rows = List.filled_by(7, row => {
    List
      .filled_by(11, column => canvas.get(2 * column + 1, 2 * row + 1))
      .map(pixel => if pixel.red > 0 { "#" } else { "." })
      .join("")
  })

  expect rows == [
    ".........#.",
    "........##.",
    ".......#.#.",
    ".###..#..#.",
    "......#####",
    ".........#.",
    ".........#.",
  ]
}

// The tests that read labels use this same font, so they wouldn't notice a 6 that looked like a 9.
test "each digit looks like itself" {
  text = "0123456789.-"
  var canvas = Canvas(width(text), height, (_, _) => black)
  draw(edit canvas, text, 0, 0, 1, Pixel.of(white))
  rows = List.filled_by(height, row => {
    List
      .filled_by(canvas.width, column => if canvas.get(column, row).red > 0 { "#" } else { "." })
      .join("")
  })

  expect rows == [
    ".###....#....###...###.....#..#####...##..#####..###...###.............",
    "#...#..##...#...#.#...#...##..#......#........#.#...#.#...#............",
    "#...#...#.......#.....#..#.#..####..#........#..#...#.#...#............",
    "#...#...#......#....##..#..#......#.####....#....###...####........###.",
    "#...#...#.....#.......#.#####.....#.#...#..#....#...#.....#............",
    "#...#...#....#....#...#....#..#...#.#...#..#....#...#....#...##........",
    ".###...###..#####..###.....#...###...###...#.....###...##....##........",
  ]
}
