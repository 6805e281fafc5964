import ./canvas { Pixel }
import ./helpers { is_green, is_grey }

fn luminance(color: Rgb) -> F32 { 0.2126 * color.r + 0.7152 * color.g + 0.0722 * color.b }

test "a stronger field is lighter, and no field is green" {
  for i in 0..1000 {
    (weaker, stronger) = (field(F32(i) / 1000), field(F32(i + 1) / 1000))
    expect luminance(weaker) < luminance(stronger)
    expect not is_green(Pixel.of(weaker)) and not is_green(Pixel.of(stronger))
  }
}

test "a field beyond the scale has the color of its end" {
  expect field(-3) == field(0)
  expect field(40) == field(1)
}

test "terrain is green at every depth" {
  slope = F32(each(0, -3, 1_000_000))
  for i in 0..10_000 { expect is_green(Pixel.of(terrain(F32(i) / 10, slope))) }
  expect is_green(Pixel.of(terrain(1e9, slope)))
}

test "the rim reaches further down under a steep slope" {
  expect luminance(terrain(4, 5)) > 2 * luminance(terrain(4, 0))
}

test "only unserved air is grey, and it's lighter where the field is stronger" {
  for i in 0..1000 {
    (weaker, stronger) = (F32(i) / 1000, F32(i + 1) / 1000)
    expect luminance(unserved(weaker)) < luminance(unserved(stronger))
    expect is_grey(Pixel.of(unserved(weaker))) and not is_grey(Pixel.of(field(weaker)))
  }

  expect unserved(-3) == unserved(0) and unserved(40) == unserved(1)
}
