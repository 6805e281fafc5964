// What the tests of several modules share.
import ./canvas { Pixel }
import ./terrain { KHundredths, Profile }

pub fn curved(take flat: Profile, k_factor: KHundredths) -> Profile {
  flat.curved(k_factor) else panic("the profile is short enough for this K")
}

// Only terrain should be green, and only air that isn't served should be grey.
pub fn is_green(pixel: Pixel) -> Bool { pixel.green > max(pixel.red, pixel.blue) }
pub fn is_grey(pixel: Pixel) -> Bool { pixel.red == pixel.green == pixel.blue }
