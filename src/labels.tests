// Reads text back out of a picture, so that tests can check what its labels say.
import shading { black, white }
import ./canvas { Canvas, Pixel }
import ./font

pub data Label { text: Text, left: Int, right: Int }

// The dots of a character's cell and of the gap after it, one to a bit.
fn cell(canvas: Canvas, left: Int, top: Int, dot: Int, ink: Pixel) -> Int {
  var bits = 0
  for row in 0..font.height {
    for column in 0..6 {
      (x, y) = (left + column * dot, top + row * dot)
      bits = 2 * bits + if x < canvas.width and canvas.get(x, y) == ink { 1 } else { 0 }
    }
  }

  bits
}

fn shape(char: Char) -> Int {
  var canvas = Canvas(6, font.height, (_, _) => black)
  font.draw(edit canvas, "{char}", 0, 0, 1, Pixel.of(white))
  cell(canvas, 0, 0, 1, Pixel.of(white))
}

// The labels that are centered on a row, and begin from column `from` up to `to`. Characters belong
// to one label if they're side by side or a space apart.
pub fn on_row(canvas: Canvas, row: Int, from: Int, to: Int, dot: Int, ink: Pixel) -> List<Label> {
  chars = Map.of(",-./0123456789BEHIMPRVWadehkmnpstzµ".char_list(), char => (shape(char), char))
  var labels = List<Label>(), left = from
  while left < to {
    char = chars.get(cell(canvas, left, row - font.height * dot / 2, dot, ink)) else {
      left += 1
      continue
    }

    right = left + 5 * dot
    if edit labels.last() is some(label) and [dot, 7 * dot].has(left - label.right) {
      label.text.add(if left - label.right == dot { "{char}" } else { " {char}" })
      label.right = right
    } else {
      labels.push(Label { text: "{char}", left, right })
    }

    left += 6 * dot
  }

  labels
}
