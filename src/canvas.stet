// A picture in memory, and its PPM file.
import parallel
import shading { Rgb }

pub type Side = Int where 1 <= it <= 16_384  // pixels

pub data Pixel { red: u8, green: u8, blue: u8 }

pub fn Pixel.of(color: Rgb) -> Pixel {
  packed = color.opaque().to_packed()
  Pixel { red: u8.wrap(packed), green: u8.wrap(packed >> 8), blue: u8.wrap(packed >> 16) }
}

// The pixels run from the top left, a row at a time.
pub type Canvas { pub readonly width: Side, pub readonly height: Side, pixels: List<Pixel> }

// Asks for the color of each column and row, on all cores.
pub fn Canvas.new(width: Side, height: Side, color_at: fn(Int, Int) -> Rgb) -> Canvas {
  pixels = parallel.filled_by(width * height, i => Pixel.of(color_at(i % width, i / width)))
  Canvas { width, height, pixels }
}

pub fn Canvas.get(self, column: Int, row: Int) -> Pixel {
  require 0 <= column < @width, 0 <= row < @height

  @pixels[row * @width + column]
}

// Paints the part of a rectangle that's on the canvas.
pub fn Canvas.fill(edit self, left: Int, top: Int, width: Int, height: Int, pixel: Pixel) {
  for row in max(top, 0)..min(top + height, @height) {
    for column in max(left, 0)..min(left + width, @width) { @pixels[row * @width + column] = pixel }
  }
}

pub fn Canvas.to_ppm(self) -> List<u8> {
  var file = "P6\n{@width} {@height}\n255\n".into_bytes()
  file.reserve(3 * @pixels.size)
  for pixel in @pixels { file.extend([pixel.red, pixel.green, pixel.blue]) }
  file
}
