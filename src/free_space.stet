// The field and the loss where nothing is in the way.
import math { pi }
import ./deygout { Site }
import ./geometry { Point, metres }

// In dBµV/m, this many metres from an antenna that radiates one watt evenly in all directions.
pub fn field_at_distance(distance: F64) -> F64 { 20.0 * (F64(30).sqrt() * 1e6 / distance).log10() }

// In metres. The formulas don't hold within a wavelength of the antenna, where the field would grow
// without limit.
fn distance_to(site: Site, point: Point) -> F64 {
  across = site.profile.metres(point.x - site.antenna.x)
  max(across.hypot(metres(point.y - site.antenna.y)), site.wavelength())
}

// In dBµV/m for one watt.
pub fn field(site: Site, point: Point) -> F64 { field_at_distance(distance_to(site, point)) }

// In decibels.
pub fn loss(site: Site, point: Point) -> F64 {
  20.0 * (4.0 * pi * distance_to(site, point) / site.wavelength()).log10()
}
