// Decides whether one reported value is close enough to its baseline.

import ./floats { f32_epsilon, f64_epsilon }
import ./values { Tolerance, Value }

// What it means to match, in the words of SPEC.md. Its arithmetic is exact. For floats it only
// repeats the code's answer, so it proves nothing about their margins.
pub spec fn is_match(baseline: Value, reported: Value, tolerance: Tolerance) -> Bool {
  match (baseline, reported, tolerance) {
    (:integer(a), :integer(b), :within(margin)) => a - margin <= b <= a + margin
    (:decimal(a, places), :decimal(b, other_places), :within(margin)) if places == other_places =>
      a - margin * 10.power(places) <= b <= a + margin * 10.power(places)
    (:float(a), :float(b), :within(margin)) => floats.are_within(a, b, margin, f64_epsilon)
    (:float(a), :float(b), _) => floats.are_within(a, b, 0, f64_epsilon)
    (:float32(a), :float32(b), :within(margin)) => floats.are_within(a, b, margin, f32_epsilon)
    (:float32(a), :float32(b), _) => floats.are_within(a, b, 0, f32_epsilon)
    (:text(a), :text(b), :spellings(accepted)) => a == b or (accepted.has(a) and accepted.has(b))
    else => baseline == reported
  }
}

pub fn matches(baseline: Value, reported: Value, tolerance: Tolerance) -> Bool {
  claim result == is_match(baseline, reported, tolerance)

  margin: u64 = if tolerance is :within(units) { units } else { 0 }
  match baseline {
    :integer(a) => reported is :integer(b) and is_within(a, b, margin)
    :decimal(a, places) => reported is :decimal(b, other_places)
      and places == other_places
      and is_within(a, b, i128(margin) * 10.pow(places))
    :float(a) => reported is :float(b) and floats.are_within(a, b, margin, f64_epsilon)
    :float32(a) => reported is :float32(b) and floats.are_within(a, b, margin, f32_epsilon)
    :text(a) => reported is :text(b) and (a == b or are_both_accepted(a, b, tolerance))
    else => baseline == reported
  }
}

fn are_both_accepted(a: Text, b: Text, tolerance: Tolerance) -> Bool {
  tolerance is :spellings(accepted) and accepted.has(a) and accepted.has(b)
}

fn is_within(a: i128, b: i128, margin: i128) -> Bool {
  // A gap that doesn't fit in an i128 is wider than any margin.
  max(a, b).checked_sub(min(a, b)) is some(gap) and gap <= margin
}
