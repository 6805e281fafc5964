// The colors of the cross-section. Only terrain is green, so it can't be mistaken for a field.
import shading { Rgb, exp, gray, mix, saturate, smoothstep, sqrt, srgb }

// From the weakest field to the strongest. Each is lighter than the last, so it prints in gray too.
const ramp = [
  srgb(0x07061c),
  srgb(0x231257),
  srgb(0x55197d),
  srgb(0x8c2981),
  srgb(0xc43c72),
  srgb(0xee6153),
  srgb(0xfb9c4b),
  srgb(0xfdd07a),
  srgb(0xfff6d6),
]

// The fraction is 0 at the foot of the scale and 1 at its top. Beyond those, the color stays put.
pub fn field(fraction: F32) -> Rgb {
  position = saturate(fraction) * F32(ramp.size - 1)
  index = position.to_int_clamped(0, ramp.size - 2)
  ramp[index].mix(ramp[index + 1], position - F32(index))
}

// For a field that's too weak to use. It stops short of black and white, which the ramp's own ends
// are close to.
pub fn unserved(fraction: F32) -> Rgb {
  lightness = mix(0.12, 0.75, saturate(fraction))
  gray(lightness * lightness)
}

const bedrock = srgb(0x0e1d17)
const turf = srgb(0x3c6b46)
const rim = srgb(0xa5d894)

// Ground that's `depth` pixels under a surface with this slope. It has a bright rim of even width,
// so that its outline shows against the darkest shadow.
pub fn terrain(depth: F32, slope: F32) -> Rgb {
  distance = depth / sqrt(1 + slope * slope)
  bedrock.mix(turf, exp(-depth / 48)).mix(rim, smoothstep(2.2, 0.4, distance))
}
