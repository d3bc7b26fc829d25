import big { Integer }
import random

// A finite float as a whole number of the least step that any float has, with no rounding.
fn exactly(x: F64) -> Integer {
  (fraction, exponent) = x.frexp()
  digits = Integer.from_float(fraction.ldexp(53)) else panic("the float is finite")
  digits.shl(Size(exponent + 1100)).shr(79)
}

// The rule, in integers of any size. Unless it's whole, the number that's further from zero may be
// moved halfway to the next float.
fn model(a: F64, b: F64, margin: u64, next: fn(F64, F64) -> F64) -> Bool {
  (far, near) = if a.abs() >= b.abs() { (a, b) } else { (b, a) }
  moved = if far == far.floor() { far } else { next(far, near) }
  twice_gap = exactly(far).add(exactly(moved)).sub(exactly(near).mul_int(2)).abs()
  twice_gap.compare(exactly(2.0).mul(Integer.from_i128(margin))) <= 0
}

// Numbers of every size that a margin can matter to, half of which have few digits.
fn sample(edit rng: random.Rng) -> F64 {
  digits = if rng.below(2) == 0 { rng.float() } else { F64(rng.below(16)) / 16.0 }
  size = digits.ldexp(rng.below(140) - 60)
  if rng.below(2) == 0 { size } else { -size }
}

fn sample_margin(edit rng: random.Rng) -> u64 {
  bits = u64(rng.below(1 << 32)) << 32 | u64(rng.below(1 << 32))
  max(bits >> rng.below(64), 1)
}

test "floats near the edge of a margin match as exact arithmetic says" (seed: u64) {
  var rng = random.new(seed)
  for _ in 0..20 {
    a = sample(edit rng)
    margin = sample_margin(edit rng)
    var b = a + F64(margin)
    for _ in 0..3 { b = b.nextafter(-F64.infinity()) }
    for _ in 0..7 {
      expected = model(a, b, margin, (x, toward) => x.nextafter(toward))
      expect are_within(a, b, margin, f64_epsilon) == expected
      expect are_within(b, a, margin, f64_epsilon) == expected
      b = b.nextafter(F64.infinity())
    }
  }
}

test "F32s near the edge of a margin are allowed an F32's rounding" (seed: u64) {
  var rng = random.new(seed)
  for _ in 0..20 {
    a = F32(sample(edit rng))
    margin = sample_margin(edit rng)
    var b = F32(F64(a) + F64(margin))
    for _ in 0..3 { b = b.nextafter(-F32.infinity()) }
    for _ in 0..7 {
      expected = model(a, b, margin, (x, toward) => F32(x).nextafter(F32(toward)))
      expect are_within(a, b, margin, f32_epsilon) == expected
      expect are_within(b, a, margin, f32_epsilon) == expected
      b = b.nextafter(F32.infinity())
    }
  }
}

test "any finite floats match as exact arithmetic says" (a: F64, b: F64, margin: u64) {
  if not a.is_finite() or not b.is_finite() { return }

  expected = if margin == 0 { a == b } else { model(a, b, margin, (x, to) => x.nextafter(to)) }
  expect are_within(a, b, margin, f64_epsilon) == expected
}
