import shading { black, srgb }

test "a PPM file has a header, and then each row's sRGB bytes" {
  canvas =
    Canvas(3, 2, (column, row) => if (column, row) == (2, 0) { srgb(0x4080c0) } else { black })
  pixels: [u8; 18] = [0, 0, 0, 0, 0, 0, 0x40, 0x80, 0xc0, 0, 0, 0, 0, 0, 0, 0, 0, 0]
  expect canvas.to_ppm() == concat(["P6\n3 2\n255\n", pixels])
  expect canvas.get(2, 0) == Pixel { red: 0x40, green: 0x80, blue: 0xc0 }
}

test "a rectangle is cut off at the border, and doesn't wrap around" {
  var canvas = Canvas(3, 3, (_, _) => black)
  canvas.fill(2, -1, 5, 3, Pixel { red: 1, green: 1, blue: 1 })
  expect canvas.pixels.map(pixel => pixel.red) == [0, 0, 1, 0, 0, 1, 0, 0, 0]
}
