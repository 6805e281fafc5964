// Points of the cross-section. They're whole numbers, so that comparisons between them are exact.
import ./hundredths

// Distances are counted in ticks from the transmitter. A profile chooses the length of its tick so
// that it spans most of this range, which lets a receiver stand between two samples.
pub const max_x = 1_000_000

pub type X = Int where 0 <= it <= max_x
pub type Y = Int where -3_000_000 <= it <= 3_000_000  // centimetres above sea level

pub data Point { x: X, y: Y }

// A straight path, which leads away from the transmitter.
pub data Ray { from: Point, to: Point }

// Whether the point lies strictly between the ray's two ends, at any height.
pub fn Ray.spans(self, point: Point) -> Bool { @from.x < point.x < @to.x }

// How far the point is above the ray, times the ray's span in ticks. It's negative below the ray.
pub fn Ray.rise(self, point: Point) -> Int {
  (point.y - @from.y) * (@to.x - @from.x) - (@to.y - @from.y) * (point.x - @from.x)
}

pub fn metres(centimetres: Int) -> F64 { hundredths.to_float(centimetres) }
