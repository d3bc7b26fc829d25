// Decides whether one reported value is close enough to its baseline.

import ./values { Tolerance, Value }

// What it means to match, in the words of SPEC.md. Its arithmetic is exact.
pub spec fn is_match(baseline: Value, reported: Value, tolerance: Tolerance) -> Bool {
  match (baseline, reported, tolerance) {
    (:integer(a), :integer(b), :within(margin)) => a - margin <= b <= a + margin
    (:text(a), :text(b), :spellings(accepted)) => a == b or (accepted.has(a) and accepted.has(b))
    else => baseline == reported
  }
}

pub fn matches(baseline: Value, reported: Value, tolerance: Tolerance) -> Bool {
  claim result == is_match(baseline, reported, tolerance)

  if baseline is :integer(a) and reported is :integer(b) and tolerance is :within(margin) {
    return is_within(a, b, margin)
  }

  if baseline is :text(a) and reported is :text(b) and tolerance is :spellings(accepted) {
    return a == b or (accepted.has(a) and accepted.has(b))
  }

  baseline == reported
}

fn is_within(a: i128, b: i128, margin: i128) -> Bool {
  // A gap that doesn't fit in an i128 is wider than any margin.
  max(a, b).checked_sub(min(a, b)) is some(gap) and gap <= margin
}
