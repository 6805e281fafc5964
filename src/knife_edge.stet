// The loss behind a single knife edge, by the approximation in Recommendation ITU-R P.526:
//
//     J(v) = 6.9 + 20 log10(sqrt((v - 0.1)^2 + 1) + v - 0.1) dB for v above -0.78, and else 0
//
// In floats that formula can dip by a rounding error as v grows. So it's inverted once, into the
// value of v at which each hundredth of a decibel is reached, and a loss is a count of those.

// In hundredths of a decibel. No input that the program accepts comes to 220 dB at one edge.
pub const max_loss = 22_000

// The Fresnel parameter from which J rounds to this loss or more.
fn threshold(loss: Int) -> F64 {
  decibels = (F64(loss) - 0.5) / 100.0
  ((decibels - 6.9) / 20.0 * F64(10).ln()).sinh() + 0.1
}

// 6 dB is reached by the time that an edge touches the path, where v is 0.
type Thresholds = List<F64> where it.size == max_loss and it.is_sorted() and it[599] <= 0.0

const thresholds: Thresholds = List.filled_by(max_loss, i => threshold(i + 1))

// In hundredths of a decibel.
pub fn loss(fresnel: F64) -> Int {
  claim 0 <= result <= max_loss

  // It's the last loss whose threshold has been reached.
  claim every i, start in thresholds { (i < result) == (start <= fresnel) }

  // An edge that touches the path halves the field.
  claim if fresnel >= 0.0 { result >= 600 }

  thresholds.partition_point(start => start <= fresnel)
}

pub proof fn loss_never_decreases(smaller: F64, larger: F64) {
  require smaller <= larger

  claim loss(smaller) <= loss(larger)
}
