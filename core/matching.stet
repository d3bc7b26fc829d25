// Decides whether one reported value is close enough to its baseline.

import ./floats { f32_epsilon, f64_epsilon }
import ./values { Defaulted, Tolerance, Value }

// What it means to match, in the words of SPEC.md and README.md.
pub spec fn is_match(baseline: Value, reported: Value, tolerance: Tolerance) -> Bool {
  :defaulted(declared) = tolerance else return is_close(baseline, reported, tolerance)
  match (baseline, reported, tolerance.default()) {
    (:absent, :absent, _) => true
    (:absent, :text(""), _) | (:text(""), :absent, _) => false
    (:absent, _, some(default)) => is_close(default, reported, declared.tolerance)
    (_, :absent, some(default)) => is_close(baseline, default, declared.tolerance)
    else => is_close(baseline, reported, declared.tolerance)
  }
}

// Its arithmetic is exact. For floats it only repeats the code's answer, so it proves nothing about
// their margins.
spec fn is_close(baseline: Value, reported: Value, tolerance: Tolerance) -> Bool {
  match (baseline, reported, tolerance) {
    (:integer(a), :integer(b), :within(margin)) => a - margin <= b <= a + margin
    (:decimal(a, places), :decimal(b, other_places), :within(margin)) if places == other_places =>
      a - margin * 10.power(places) <= b <= a + margin * 10.power(places)
    (:float(a), :float(b), :within(margin)) => floats.are_within(a, b, margin, f64_epsilon)
    (:float(a), :float(b), _) => floats.are_within(a, b, 0, f64_epsilon)
    (:float32(a), :float32(b), :within(margin)) => floats.are_within(a, b, margin, f32_epsilon)
    (:float32(a), :float32(b), _) => floats.are_within(a, b, 0, f32_epsilon)
    (:text(a), :text(b), :spellings(accepted)) => a == b or (accepted.has(a) and accepted.has(b))
    else => baseline == reported
  }
}

// This is in pairing's innermost loops, so it and `are_close` are inlined.
pub inline fn matches(baseline: Value, reported: Value, tolerance: Tolerance) -> Bool {
  claim result == is_match(baseline, reported, tolerance)

  :defaulted(declared) = tolerance else return are_close(baseline, reported, tolerance)
  matches_with_default(baseline, reported, declared)
}

fn matches_with_default(baseline: Value, reported: Value, declared: Defaulted) -> Bool {
  if (baseline is :absent) != (reported is :absent) and declared.as_value() is some(default) {
    // Absent never matches empty, and SPEC.md makes no exception for a default.
    if baseline is :text("") or reported is :text("") { return false }
    if baseline is :absent { return are_close(default, reported, declared.tolerance) }
    return are_close(baseline, default, declared.tolerance)
  }

  are_close(baseline, reported, declared.tolerance)
}

inline fn are_close(baseline: Value, reported: Value, tolerance: Tolerance) -> Bool {
  claim result == is_close(baseline, reported, tolerance)

  margin: u64 = if tolerance is :within(units) { units } else { 0 }
  match baseline {
    :integer(a) => reported is :integer(b) and is_within(a, b, margin)
    :decimal(a, places) => reported is :decimal(b, other_places)
      and places == other_places
      and is_within(a, b, i128(margin) * 10.pow(places))
    :float(a) => reported is :float(b) and floats.are_within(a, b, margin, f64_epsilon)
    :float32(a) => reported is :float32(b) and floats.are_within(a, b, margin, f32_epsilon)
    :text(a) => reported is :text(b) and (a == b or are_both_accepted(a, b, tolerance))
    else => baseline == reported
  }
}

fn are_both_accepted(a: Text, b: Text, tolerance: Tolerance) -> Bool {
  tolerance is :spellings(accepted) and accepted.has(a) and accepted.has(b)
}

fn is_within(a: i128, b: i128, margin: i128) -> Bool {
  // A gap that doesn't fit in an i128 is wider than any margin.
  max(a, b).checked_sub(min(a, b)) is some(gap) and gap <= margin
}
