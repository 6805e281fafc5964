// A font of 5 by 7 dots, with just the characters that the labels use.
import ./canvas { Canvas, Pixel }

pub const height = 7
const advance = 6

// The rows from the top, with the leftmost dot in the highest of five bits.
table glyph(char: Char) -> [u8; 7]? {
  ' '  => [0x00, 0x00, 0x00, 0x00, 0x00, 0x00, 0x00]
  ','  => [0x00, 0x00, 0x00, 0x00, 0x0c, 0x04, 0x08]
  '-'  => [0x00, 0x00, 0x00, 0x0e, 0x00, 0x00, 0x00]
  '.'  => [0x00, 0x00, 0x00, 0x00, 0x00, 0x0c, 0x0c]
  '/'  => [0x01, 0x01, 0x02, 0x04, 0x08, 0x10, 0x10]
  '0'  => [0x0e, 0x11, 0x11, 0x11, 0x11, 0x11, 0x0e]
  '1'  => [0x04, 0x0c, 0x04, 0x04, 0x04, 0x04, 0x0e]
  '2'  => [0x0e, 0x11, 0x01, 0x02, 0x04, 0x08, 0x1f]
  '3'  => [0x0e, 0x11, 0x01, 0x06, 0x01, 0x11, 0x0e]
  '4'  => [0x02, 0x06, 0x0a, 0x12, 0x1f, 0x02, 0x02]
  '5'  => [0x1f, 0x10, 0x1e, 0x01, 0x01, 0x11, 0x0e]
  '6'  => [0x06, 0x08, 0x10, 0x1e, 0x11, 0x11, 0x0e]
  '7'  => [0x1f, 0x01, 0x02, 0x04, 0x08, 0x08, 0x08]
  '8'  => [0x0e, 0x11, 0x11, 0x0e, 0x11, 0x11, 0x0e]
  '9'  => [0x0e, 0x11, 0x11, 0x0f, 0x01, 0x02, 0x0c]
  'B'  => [0x1e, 0x11, 0x11, 0x1e, 0x11, 0x11, 0x1e]
  'E'  => [0x1f, 0x10, 0x10, 0x1e, 0x10, 0x10, 0x1f]
  'H'  => [0x11, 0x11, 0x11, 0x1f, 0x11, 0x11, 0x11]
  'I'  => [0x0e, 0x04, 0x04, 0x04, 0x04, 0x04, 0x0e]
  'M'  => [0x11, 0x1b, 0x15, 0x15, 0x11, 0x11, 0x11]
  'P'  => [0x1e, 0x11, 0x11, 0x1e, 0x10, 0x10, 0x10]
  'R'  => [0x1e, 0x11, 0x11, 0x1e, 0x14, 0x12, 0x11]
  'V'  => [0x11, 0x11, 0x11, 0x11, 0x11, 0x0a, 0x04]
  'W'  => [0x11, 0x11, 0x11, 0x15, 0x15, 0x15, 0x0a]
  'a'  => [0x00, 0x00, 0x0e, 0x01, 0x0f, 0x11, 0x0f]
  'd'  => [0x01, 0x01, 0x0f, 0x11, 0x11, 0x11, 0x0f]
  'e'  => [0x00, 0x00, 0x0e, 0x11, 0x1f, 0x10, 0x0e]
  'h'  => [0x10, 0x10, 0x16, 0x19, 0x11, 0x11, 0x11]
  'k'  => [0x10, 0x10, 0x12, 0x14, 0x18, 0x14, 0x12]
  'm'  => [0x00, 0x00, 0x1a, 0x15, 0x15, 0x15, 0x15]
  'n'  => [0x00, 0x00, 0x16, 0x19, 0x11, 0x11, 0x11]
  'p'  => [0x1e, 0x11, 0x11, 0x11, 0x1e, 0x10, 0x10]
  's'  => [0x00, 0x00, 0x0f, 0x10, 0x0e, 0x01, 0x1e]
  't'  => [0x08, 0x08, 0x1c, 0x08, 0x08, 0x09, 0x06]
  'z'  => [0x00, 0x00, 0x1f, 0x02, 0x04, 0x08, 0x1f]
  'µ'  => [0x00, 0x00, 0x11, 0x11, 0x13, 0x1d, 0x10]
  else => none
}

// How many dots the glyph is lowered by, so that its tail hangs below the line.
fn descent(char: Char) -> Int {
  if char == 'p' { 2 } else { 0 }
}

// In dots.
pub fn width(text: Str) -> Int { text.char_count() * advance - 1 }

// Draws the text from its top left corner, with dots that are `dot` pixels wide.
pub fn draw(edit canvas: Canvas, text: Str, left: Int, top: Int, dot: Int, ink: Pixel) {
  for index, char in text.char_list() {
    rows = glyph(char) else panic("labels use only the font's characters")
    for row, bits in rows {
      for column in 0..5 {
        if (bits & (0x10 >> column)) == 0 { continue }
        (x, y) = (index * advance + column, row + descent(char))
        canvas.fill(left + x * dot, top + y * dot, dot, dot, ink)
      }
    }
  }
}
