import ./deygout { Depth, Megahertz }
import ./helpers { curved }
import ./terrain { Height, KHundredths, Spacing }

fn link_to(site: Site, distance: Distance, height: Mast) -> Link {
  Link.to(site, Budget {}, Receiver { distance, height }.point(site.profile))
}

test "a receiver stands on the ground, which is rounded up" {
  profile = Profile([0, 0, 2000, 0, 700], 1000)
  expect Receiver { distance: 3333, height: 0 }.point(profile) == Point { x: 833_250, y: 234 }
  expect Receiver { distance: 2000, height: 150 }.point(profile) == Point { x: 500_000, y: 2150 }
  expect Receiver { distance: 4000, height: 0 }.is_on(profile)
  expect not Receiver { distance: 4001, height: 0 }.is_on(profile)
}

// With a wavelength of a metre, 10 km of free space loses 101.98 dB and leaves 54.77 dBµV/m.
test "a link behind a ridge, worked by hand" {
  link = link_to(Site(Profile([0, 15_000, 0], 5000), 1000, 299.792458, 2), 10_000, 1000)
  expect (link.diffraction, link.path_loss, link.field) == (2479, 10_198 + 2479, 5477 - 2479)
}

test "one watt gives 74.77 dBµV/m at a kilometre, less the loss" {
  site = Site(Profile([0, 0], 10_000), 1000, 299.792458, 2)
  expect field_strength(site, Point { x: 100_000, y: 1000 }, 0).is_near(74.7712, 0.0001)
  expect field_strength(site, Point { x: 60_000, y: 81_000 }, 1250).is_near(62.2712, 0.0001)
  expect field_strength(site, site.antenna, 0).is_near(134.7712, 0.0001)
}

test "within a wavelength of the antenna, the field is that at one wavelength" {
  site = Site(Profile([0, 0], 1000), 0, 2.99792458, 2)  // The wavelength is 100 m.
  expect field_strength(site, Point { x: each(0, 50_000, 100_000), y: 0 }, 0)
    .is_near(94.7712, 0.0001)
  expect field_strength(site, Point { x: 200_000, y: 0 }, 0).is_near(88.7506, 0.0001)
}

// The wavelength is 100 m, and 20 log10(4π) is 21.98.
test "within a wavelength of the antenna, the loss is that at one wavelength" {
  link = link_to(Site(Profile([0, 0], 1000), 0, 2.99792458, 2), each(1, 50, 100), 0)
  expect (link.path_loss, link.field) == (2198, 9477)
}

// A field and a path loss are two views of one thing, so their sum depends only on the frequency.
test "any receiver has a link, whose field falls as its path loss grows" (
  heights: [Height; 5],
  spacing: Spacing,
  masts: (Mast, Mast),
  frequency: Megahertz,
  depth: Depth,
) {
  site = Site(Profile(copy heights[..], spacing), masts.0, frequency, depth)
  link = link_to(site, each(1, spacing + 1, 3 * spacing, 4 * spacing), masts.1)
  expect (F64(link.field + link.path_loss) / 100.0).is_near(
    107.219 + 20.0 * frequency.log10(),
    0.011,
  )
}

test "the curve changes a link only by its diffraction" (
  heights: [Height; 5],
  k_factor: KHundredths,
  masts: (Mast, Mast),
  frequency: Megahertz,
) {
  (spacing, depth) = (each(7, 28_000), each(0, 2))
  flat = Profile(copy heights[..], spacing)
  round = curved(flat, k_factor)  // 112 km is short enough for any K.
  distance = each(1, spacing + 1, 4 * spacing)
  before = link_to(Site(flat, masts.0, frequency, depth), distance, masts.1)
  after = link_to(Site(round, masts.0, frequency, depth), distance, masts.1)
  added = after.diffraction - before.diffraction
  expect (after.path_loss, after.field) == (before.path_loss + added, before.field - added)
  if depth == 0 { expect after == before }
}
