// Decides whether two floats are within a margin of each other.

pub const f64_epsilon = F64.epsilon()
pub const f32_epsilon = F64(F32.epsilon())

// As floats, 2.2 and 1.2 are a little more than 1 apart. So the number that's further from zero may
// be past the margin by as much as it may have been rounded. `epsilon` is that of the type
// that the numbers came from.
pub fn are_within(a: F64, b: F64, margin: u64, epsilon: F64) -> Bool {
  // A NaN has to match a NaN, or a record that held one would drift from itself.
  if a == b or (a.is_nan() and b.is_nan()) { return true }
  if margin == 0 or not a.is_finite() or not b.is_finite() { return false }

  // The gap and the margin are rounded here, so this only settles what's clear of the edge.
  gap = (a - b).abs()
  if gap < F64(margin) { return true }
  if gap - F64(margin) > max(a.abs(), b.abs()) * epsilon { return false }

  (far, near) = if a.abs() >= b.abs() { (a, b) } else { (b, a) }
  is_within_exactly(far.abs(), near * far.sign(), margin, rounding_of(far, epsilon))
}

// Half the step from one float to the next. A whole number is taken to be held exactly, since that
// step is a whole unit or more when it's large.
fn rounding_of(x: F64, epsilon: F64) -> F64 {
  if x == x.trunc() { return 0.0 }

  (_, exponent) = x.frexp()
  epsilon.ldexp(exponent - 2)
}

// Says whether `far - near <= margin + rounding`, where `far` is at least `near.abs()`. The order
// of the sums matters. In this one, none of them rounds when the two sides are close.
fn is_within_exactly(far: F64, near: F64, margin: u64, rounding: F64) -> Bool {
  gap = far - near
  lost = far - gap - near  // This is what rounding took from the gap (Dekker's two-sum).

  // A float can't hold every u64, but it can hold either half of one.
  low_half = margin % (1 << 32)
  gap - F64(margin - low_half) - F64(low_half) - rounding + lost <= 0.0
}
