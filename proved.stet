// The rules of SPEC.md, as an engineer would put them. They're about every pair of value trees, and
// don't use `is_match`, so a slip there can't hide here. The package's users can't import this
// file.

import ./core/drifts { Drift, drifts_between, has_drifted, is_complete, is_real, part_at }
import ./core/numbering { unnumbered }
import ./core/pairing
import ./core/pairing_spec { avoids_lookalikes, inner, is_renumbering, is_right_elsewhere }
import ./core/values { Default, Part, Step, Tolerance, Value }
import ./tolerance { Settings, compare, defaults_to, snapshot }

spec fn names(report: [Drift], steps: [Step]) -> Bool {
  any drift in report { drift.steps == steps }
}

// The report names this place, or one that holds it.
spec fn flags(report: [Drift], steps: [Step]) -> Bool {
  any drift in report { drift.steps.is_prefix_of(steps) }
}

// A law that cites this only has to show whether one place has drifted.
proof fn reports_what_drifted(baseline: Part, reported: Part, steps: List<Step>) {
  spec report = drifts_between(baseline, reported)

  claim if has_drifted(part_at(baseline, steps), part_at(reported, steps)) {
    flags(report, steps)
  } else {
    not names(report, steps)
  }
}

// The part's margin, spellings or exactness, whether or not it has a default too.
spec fn held_to(part: Part) -> Tolerance {
  if part.tolerance is :defaulted(declared) { declared.tolerance } else { part.tolerance }
}

spec fn default_of(part: Part) -> Default? {
  if part.tolerance is :defaulted(declared) { declared.default } else { none }
}

pub proof fn a_margin_decides(baseline: Part, reported: Part, steps: List<Step>) {
  spec expected = part_at(baseline, steps)
  spec found = part_at(reported, steps)
  spec report = drifts_between(baseline, reported)

  claim if expected.value is :integer(a)
      and found.value is :integer(b)
      and held_to(expected) is :within(margin) {
    if a - b <= margin and b - a <= margin {
      not names(report, steps)
    } else {
      flags(report, steps)
    }
  }
}

pub proof fn a_decimal_margin_is_in_whole_units(baseline: Part, reported: Part, steps: List<Step>) {
  spec expected = part_at(baseline, steps)
  spec found = part_at(reported, steps)
  spec report = drifts_between(baseline, reported)

  claim if expected.value is :decimal(a, places)
      and found.value is :decimal(b, other_places)
      and places == other_places
      and expected.tolerance is :within(margin) {
    limit = margin * 10.power(places)
    if a - b <= limit and b - a <= limit { not names(report, steps) } else { flags(report, steps) }
  }
}

// These two leave out a gap that's within rounding of the margin.
spec fn is_clearly_within(a: F64, b: F64, margin: u64) -> Bool {
  a.is_finite() and b.is_finite() and (a - b).abs() < F64(margin)
}

spec fn is_clearly_beyond(a: F64, b: F64, margin: u64, epsilon: F64) -> Bool {
  a != b and (a - b).abs() - F64(margin) > max(a.abs(), b.abs()) * epsilon
}

pub proof fn a_float_margin_decides(baseline: Part, reported: Part, steps: List<Step>) {
  spec expected = part_at(baseline, steps)
  spec found = part_at(reported, steps)
  spec report = drifts_between(baseline, reported)

  claim if expected.value is :float(a)
      and found.value is :float(b)
      and expected.tolerance is :within(margin) {
    (not is_clearly_within(a, b, margin) or not names(report, steps))
      and (not is_clearly_beyond(a, b, margin, F64.epsilon()) or flags(report, steps))
  }

  claim if expected.value is :float32(a)
      and found.value is :float32(b)
      and expected.tolerance is :within(margin) {
    (not is_clearly_within(a, b, margin) or not names(report, steps))
      and (not is_clearly_beyond(a, b, margin, F32.epsilon()) or flags(report, steps))
  }

  reports_what_drifted(baseline, reported, steps)
}

pub proof fn spellings_decide(baseline: Part, reported: Part, steps: List<Step>) {
  spec expected = part_at(baseline, steps)
  spec found = part_at(reported, steps)
  spec report = drifts_between(baseline, reported)

  claim if expected.value is :text(a)
      and found.value is :text(b)
      and held_to(expected) is :spellings(accepted) {
    if accepted.has(a) and accepted.has(b) {
      not names(report, steps)
    } else {
      a == b or flags(report, steps)
    }
  }
}

// Floats have their own law below, since a NaN matches a NaN though the two aren't equal.
pub proof fn exact_allows_no_change(baseline: Part, reported: Part, steps: List<Step>) {
  spec expected = part_at(baseline, steps)
  spec found = part_at(reported, steps)

  claim if held_to(expected) is :exact
      and (default_of(expected) is none
        or (expected.value is not :absent and found.value is not :absent))
      and expected.value is not :group(_, _)
      and expected.value is not :float(_)
      and expected.value is not :float32(_)
      and expected.value != found.value {
    flags(drifts_between(baseline, reported), steps)
  }
}

spec fn float_in(part: Part) -> F64? {
  match part.value {
    :float(x) => x
    :float32(x) => F64(x)
    else => none
  }
}

pub proof fn an_exact_float_allows_no_change(baseline: Part, reported: Part, steps: List<Step>) {
  spec expected = part_at(baseline, steps)

  claim if expected.tolerance is :exact and float_in(expected) is some(a) {
    (float_in(part_at(reported, steps)) is some(b) and (a == b or (a.is_nan() and b.is_nan())))
      or flags(drifts_between(baseline, reported), steps)
  }
}

pub proof fn an_unchanged_place_is_never_reported(
  baseline: Part,
  reported: Part,
  steps: List<Step>,
) {
  claim if identical(part_at(baseline, steps).value, part_at(reported, steps).value) {
    not names(drifts_between(baseline, reported), steps)
  }
}

pub proof fn absent_matches_only_absent(baseline: Part, reported: Part, steps: List<Step>) {
  spec expected = part_at(baseline, steps)

  claim if default_of(expected) is none
      and (expected.value is :absent) != (part_at(reported, steps).value is :absent) {
    flags(drifts_between(baseline, reported), steps)
  }
}

// What one side has, where the other is absent.
spec fn against_absent(a: Part, b: Part) -> Value? {
  if a.value is :absent { b.value } else if b.value is :absent { a.value } else { none }
}

// This holds whatever is declared. A group is a record, a list or the like, empty or not.
pub proof fn absent_never_matches_empty(baseline: Part, reported: Part, steps: List<Step>) {
  spec other = against_absent(part_at(baseline, steps), part_at(reported, steps))

  claim if other is some(:text("") | :group(_, _) | :holds_absent(_)) {
    flags(drifts_between(baseline, reported), steps)
  }

  // Such a place has always drifted, so it's in the report.
  reports_what_drifted(baseline, reported, steps)
}

spec fn is_near_default(value: Value, default: Default, tolerance: Tolerance) -> Bool {
  match default {
    :integer(d) => value is :integer(n)
      and (n == d or (tolerance is :within(margin) and n - d <= margin and d - n <= margin))
    :text(d) => value is :text(text)
      and not text.is_empty()
      and (text == d or (tolerance is :spellings(list) and list.has(text) and list.has(d)))
    :flag(d) => value is :flag(is_set) and is_set == d
  }
}

pub proof fn a_default_decides(baseline: Part, reported: Part, steps: List<Step>) {
  spec expected = part_at(baseline, steps)
  spec report = drifts_between(baseline, reported)

  claim if default_of(expected) is some(default)
      and against_absent(expected, part_at(reported, steps)) is some(value)
      and value is not :absent {
    if is_near_default(value, default, held_to(expected)) {
      not names(report, steps)
    } else {
      flags(report, steps)
    }
  }

  reports_what_drifted(baseline, reported, steps)
}

pub proof fn what_one_side_lacks_is_reported(baseline: Part, reported: Part, steps: List<Step>) {
  claim if (part_at(baseline, steps).value is :missing)
      != (part_at(reported, steps).value is :missing) {
    flags(drifts_between(baseline, reported), steps)
  }
}

pub proof fn nothing_drifts_from_itself(settings: Part) {
  claim drifts_between(settings, settings).is_empty()
}

pub proof fn every_path_leads_somewhere(baseline: Part, reported: Part) {
  claim every drift in drifts_between(baseline, reported) {
    part_at(baseline, drift.steps).value is not :missing
      or part_at(reported, drift.steps).value is not :missing
  }
}

spec fn is_single(part: Part) -> Bool {
  part.value is not :group(_, _) and part.value is not :missing
}

// The two paths are the same, but for the numbers of any lookalikes.
spec fn are_alike(a: [Step], b: [Step]) -> Bool {
  if a.is_empty() or b.is_empty() { return a.size == b.size }
  (a[0] == b[0] or (a[0] is :key(x) and b[0] is :key(y) and unnumbered(x) == unnumbered(y)))
    and are_alike(a[1..], b[1..])
}

// Where pairing has moved the place that `steps` led to.
spec fn moved(before: Part, after: Part, steps: [Step]) -> [Step] {
  if not steps.is_empty()
      and before.value is :group(_, was)
      and after.value is :group(_, now)
      and was.entry_list().find_where(entry => entry.key == steps[0]) is some(i)
      and now.entry_list().get(i) is some(entry) {
    return [entry.key] + moved(was.entry_list()[i].value, entry.value, steps[1..])
  }

  steps
}

proof fn keeps_each_value(baseline: Part, before: Part, after: Part, steps: [Step]) {
  require is_renumbering(baseline, before, after)
  require is_single(part_at(before, steps))
  claim are_alike(steps, moved(before, after, steps))
  claim identical(part_at(after, moved(before, after, steps)), part_at(before, steps))
  decreases steps.size

  if not steps.is_empty()
      and before.value is :group(_, was)
      and after.value is :group(_, now)
      and was.entry_list().find_where(entry => entry.key == steps[0]) is some(i) {
    entry = now.entry_list()[i]
    keeps_each_value(inner(baseline, entry.key), was.entry_list()[i].value, entry.value, steps[1..])
  }
}

// The drift is at this place or holds it, and has `value` there among what was reported.
spec fn shows(drift: Drift, steps: [Step], value: Value) -> Bool {
  whole = Part { value: drift.reported, tolerance: drift.tolerance }
  drift.steps.is_prefix_of(steps)
    and identical(part_at(whole, steps[drift.steps.size..]).value, value)
}

proof fn goes_by_stages(part: Part, first: [Step], rest: [Step]) {
  claim identical(part_at(part, first + rest), part_at(part_at(part, first), rest))
}

// Each value that a unit reported, even among lookalikes, either matches the baseline's at a path
// that's alike, or is in the report. This requires only what `compare` claims.
pub proof fn pairing_hides_no_value(
  baseline: Part,
  reported: Part,
  paired: Part,
  report: List<Drift>,
  steps: List<Step>,
) {
  spec found = part_at(reported, steps)
  spec place = moved(reported, paired, steps)

  require is_renumbering(baseline, reported, paired) and is_complete(report, baseline, paired)
  require every drift in report { is_real(drift, baseline, paired) }
  require is_single(found)

  claim are_alike(steps, place)
  claim not has_drifted(part_at(baseline, place), found)
    or any drift in report { shows(drift, place, found.value) }

  keeps_each_value(baseline, reported, paired, steps)
  prove if has_drifted(part_at(baseline, place), part_at(paired, place)) { flags(report, place) }
  prove every drift in report {
    if drift.steps.is_prefix_of(place) { shows(drift, place, found.value) }
  } by {
    goes_by_stages(paired, drift.steps, place[drift.steps.size..])
  }
}

// A generic function is proved only for the types that it's called with. So the rest of this file
// calls `compare` on sample records, and follows the rules from their fields to the report.
pub data Sample { power: Int, label: Text?, fans: List<Int> }
Sample is Settings { power as :within(2) }

pub fn compare_samples(baseline: Sample, reported: Sample) -> List<Drift> {
  claim if baseline == reported { result.is_empty() }
  claim names(result, [:field("power")])
    == (baseline.power - reported.power > 2 or reported.power - baseline.power > 2)
  claim if (baseline.label is none) != (reported.label is none) { names(result, [:field("label")]) }

  compare(baseline, reported)
}

spec fn drifts_at(baseline: Part, reported: Part, steps: [Step]) -> Bool {
  has_drifted(part_at(baseline, steps), part_at(reported, steps))
}

// A sample that cites this only has to show whether one place has drifted.
proof fn reports_the_place(report: [Drift], baseline: Part, reported: Part, steps: List<Step>) {
  require is_right_elsewhere(report, baseline, reported)
  require avoids_lookalikes(baseline, reported, steps)
  claim if drifts_at(baseline, reported, steps) {
    flags(report, steps)
  } else {
    not names(report, steps)
  }
}

pub data TextSample { name: Text, mode: Text }
TextSample is Settings { mode as :spellings(["on", "ON"]) }

pub fn compare_texts(baseline: TextSample, reported: TextSample) -> List<Drift> {
  spec are_both_on = (baseline.mode == "on" or baseline.mode == "ON")
    and (reported.mode == "on" or reported.mode == "ON")

  claim names(result, [:field("name")]) == (baseline.name != reported.name)
  claim if baseline.mode == reported.mode or are_both_on {
    not names(result, [:field("mode")])
  } else {
    flags(result, [:field("mode")])
  }

  report = compare(baseline, reported)
  prove drifts_at(snapshot(baseline), snapshot(reported), [:field("mode")])
    == not (baseline.mode == reported.mode or are_both_on)
  proof reports_the_place(report, snapshot(baseline), snapshot(reported), [:field("mode")])
  proof reports_the_place(report, snapshot(baseline), snapshot(reported), [:field("name")])
  report
}

pub data DefaultSample { power: Int? }
DefaultSample is Settings { power as defaults_to(20, :within(2)) }

pub fn compare_defaults(baseline: DefaultSample, reported: DefaultSample) -> List<Drift> {
  spec a = baseline.power else 20
  spec b = reported.power else 20

  claim names(result, [:field("power")]) == (a - b > 2 or b - a > 2)

  compare(baseline, reported)
}

pub data ListSample { fans: List<Int> }
ListSample is Settings { fans as :within(100) }

pub fn compare_lists(baseline: ListSample, reported: ListSample) -> List<Drift> {
  claim every i: Size {
    if baseline.fans.get(i) is some(a) and reported.fans.get(i) is some(b) {
      names(result, [:field("fans"), :index(i)]) == (a - b > 100 or b - a > 100)
    }
  }

  claim every i: Size {
    if i >= min(baseline.fans.size, reported.fans.size) {
      names(result, [:field("fans"), :index(i)])
        == (i < max(baseline.fans.size, reported.fans.size))
    }
  }

  report = compare(baseline, reported)
  spec expected = snapshot(baseline)
  spec found = snapshot(reported)
  prove every i: Size {
    if baseline.fans.get(i) is some(a) and reported.fans.get(i) is some(b) {
      names(report, [:field("fans"), :index(i)]) == (a - b > 100 or b - a > 100)
    }
  } by {
    reports_the_place(report, expected, found, [:field("fans"), :index(i)])
  }

  report
}

pub data UnorderedSample { levels: List<Int> }
UnorderedSample is Settings { levels as :any_order_within(2) }

spec fn is_near(a: Int, b: Int) -> Bool { a - b <= 2 and b - a <= 2 }

// The part has these levels in this order, whatever their keys are.
spec fn has_levels(part: Part, levels: [Int]) -> Bool {
  part.value is :group(:unordered_list, entries)
    and entries.size == levels.size
    and every i, entry in entries.entry_list() {
      entry.value.value is :integer(n) and n == levels[i] and entry.value.tolerance == :within(2)
    }
}

proof fn pairing_keeps_levels(baseline: Part, before: Part, after: Part, levels: [Int]) {
  require is_renumbering(baseline, before, after) and has_levels(before, levels)
  claim has_levels(after, levels)
}

proof fn levels_meet(baseline: Part, paired: Part, expected: [Int], found: [Int]) {
  require has_levels(baseline, expected) and has_levels(paired, found)
  require every step: Step { not has_drifted(inner(baseline, step), inner(paired, step)) }
  claim every a in expected {
    any b in found { is_near(a, b) }
  }

  claim every b in found {
    any a in expected { is_near(a, b) }
  }

  claim expected.size == found.size
}

// An empty report means that the lists are as long as each other, and that no level is far from all
// of the other side's.
pub fn compare_unordered(baseline: UnorderedSample, reported: UnorderedSample) -> List<Drift> {
  claim if result.is_empty() {
    baseline.levels.size == reported.levels.size
      and (every a in baseline.levels {
        any b in reported.levels { is_near(a, b) }
      })
      and (every b in reported.levels {
        any a in baseline.levels { is_near(a, b) }
      })
  }

  report = compare(baseline, reported)
  spec paired = pairing.paired(snapshot(baseline), snapshot(reported))
  spec expected = inner(snapshot(baseline), :field("levels"))
  spec before = inner(snapshot(reported), :field("levels"))
  spec found = inner(paired, :field("levels"))
  prove has_levels(expected, baseline.levels) and has_levels(before, reported.levels)
  prove is_renumbering(expected, before, found)
  proof pairing_keeps_levels(expected, before, found, reported.levels)
  if report.is_empty() {
    prove every step: Step { not has_drifted(inner(expected, step), inner(found, step)) } by {
      prove not has_drifted(
        part_at(snapshot(baseline), [:field("levels"), step]),
        part_at(paired, [:field("levels"), step]),
      )
    }

    proof levels_meet(expected, found, baseline.levels, reported.levels)
  }

  report
}

pub type Speed = off | ramp(from: Int, to: Int)
Speed is Settings { ramp as :within(50) }

pub data VariantSample { speed: Speed }

pub fn compare_variants(baseline: VariantSample, reported: VariantSample) -> List<Drift> {
  spec from = [Step.field("speed"), :case_field("ramp", "from")]
  spec to = [Step.field("speed"), :case_field("ramp", "to")]

  claim if (baseline.speed is :off) != (reported.speed is :off) { names(result, [:field("speed")]) }
  claim if baseline.speed is :ramp(a, _) and reported.speed is :ramp(b, _) {
    if a - b <= 50 and b - a <= 50 { not names(result, from) } else { flags(result, from) }
  }

  claim if baseline.speed is :ramp(_, a) and reported.speed is :ramp(_, b) {
    if a - b <= 50 and b - a <= 50 { not names(result, to) } else { flags(result, to) }
  }

  report = compare(baseline, reported)
  proof reports_the_place(report, snapshot(baseline), snapshot(reported), from)
  proof reports_the_place(report, snapshot(baseline), snapshot(reported), to)
  proof reports_the_place(report, snapshot(baseline), snapshot(reported), [:field("speed")])
  report
}

pub data Radio { channel: u8, power: Int }
pub data NestedSample { name: Text, radio: Radio? }

spec fn is_nested_field(steps: [Step]) -> Bool {
  steps is [:field("name")]
    | [:field("radio")]
    | [:field("radio"), :field("channel")]
    | [:field("radio"), :field("power")]
}

proof fn has_only_its_fields(sample: NestedSample, steps: List<Step>) {
  claim steps.is_empty()
    or is_nested_field(steps)
    or part_at(snapshot(sample), steps).value is :missing
}

proof fn has_no_lookalikes(a: NestedSample, b: NestedSample, steps: List<Step>) {
  claim avoids_lookalikes(snapshot(a), snapshot(b), steps)
}

pub fn compare_nested(baseline: NestedSample, reported: NestedSample) -> List<Drift> {
  claim every drift in result { is_nested_field(drift.steps) }
  claim if baseline.radio is some(a) and reported.radio is some(b) and a.power != b.power {
    flags(result, [:field("radio"), :field("power")])
  }

  report = compare(baseline, reported)
  prove every drift in report { is_nested_field(drift.steps) } by {
    has_only_its_fields(baseline, drift.steps)
    has_only_its_fields(reported, drift.steps)
    has_no_lookalikes(baseline, reported, drift.steps)
  }

  report
}
