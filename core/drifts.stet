// Finds every place where two trees of values differ by more than their tolerance.

import ./matching { is_match, matches }
import ./values { Part, Step, Tolerance, Value, path_text }

// One field or item that has strayed. `steps` leads to it from the record that was compared.
pub data Drift { steps: List<Step>, baseline: Value, reported: Value, tolerance: Tolerance }

// Says where the drift is, as in `radios[1].power`.
pub fn Drift.path(self) -> Text { path_text(@steps) }

// What the field counts as while it's absent, if it declares that.
pub fn Drift.default(self) -> Value? { @tolerance.default() }

Drift is Shown {
  fn text(self) -> Text {
    "{@path()}: baseline {@baseline}, reported {@reported} ({@tolerance})"
  }
}

const missing_part = Part { value: :missing, tolerance: :exact }

// The part that a path leads to, whose value is `missing` if it leads nowhere.
pub spec fn part_at(part: Part, steps: [Step]) -> Part {
  if steps.is_empty() { return part }
  if part.value is :group(_, parts) and parts.get(steps[0]) is some(inner) {
    return part_at(inner, steps[1..])
  }

  missing_part
}

// Two groups of one shape never drift as a whole. Only their parts do.
pub spec fn has_drifted(baseline: Part, reported: Part) -> Bool {
  if baseline.value is :group(a, _) and reported.value is :group(b, _) and a == b { return false }
  not is_match(baseline.value, reported.value, declared_tolerance(baseline, reported))
}

spec fn declared_tolerance(baseline: Part, reported: Part) -> Tolerance {
  if baseline.value is :missing { reported.tolerance } else { baseline.tolerance }
}

// The place that the drift names has drifted, and the drift says what's there.
pub spec fn is_real(drift: Drift, baseline: Part, reported: Part) -> Bool {
  expected = part_at(baseline, drift.steps)
  found = part_at(reported, drift.steps)
  has_drifted(expected, found)
    and identical(drift.baseline, expected.value)
    and identical(drift.reported, found.value)
    and drift.tolerance == declared_tolerance(expected, found)
}

// The report has this place, or one that holds it and has drifted as a whole.
pub spec fn covers(report: [Drift], steps: [Step]) -> Bool {
  any drift in report { drift.steps.is_prefix_of(steps) }
}

// The report covers every place that has drifted.
pub spec fn is_complete(report: [Drift], baseline: Part, reported: Part) -> Bool {
  every steps: List<Step> {
    if has_drifted(part_at(baseline, steps), part_at(reported, steps)) { covers(report, steps) }
  }
}

// Lists the drifts in the order of the baseline's parts, and then of those that it lacks.
pub fn drifts_between(baseline: Part, reported: Part) -> List<Drift> {
  claim every drift in result { is_real(drift, baseline, reported) }
  claim is_complete(result, baseline, reported)
  claim if identical(baseline, reported) { result.is_empty() }
  claim terminates

  to_drifts(findings_between(baseline, reported))
}

// Says whether the report would have anything in it, with the entries numbered as they are.
pub fn has_any_drift(baseline: Part, reported: Part) -> Bool {
  claim if identical(baseline, reported) { not result }

  if baseline.value is :group(a, expected) and reported.value is :group(b, found) and a == b {
    if expected.size != found.size { return true }
    for step, part in found {
      if has_any_drift(expected.get(step) else return true, part) { return true }
    }

    return false
  }

  not matches(baseline.value, reported.value, baseline.tolerance)
}

// A drift whose path is still being built. That's done from the inside out, so `steps_back` has the
// last step first, and each level adds its own without copying the rest.
data Finding { steps_back: List<Step>, baseline: Value, reported: Value, tolerance: Tolerance }

fn to_drifts(take findings: List<Finding>) -> List<Drift> {
  claim every steps: List<Step> {
    if reaches(findings, steps) { covers(result, steps) }
  }

  var report = List<Drift>()
  for finding in take findings {
    Finding { steps_back, baseline, reported, tolerance } = take finding
    report.push(Drift { steps: steps_back.reversed(), baseline, reported, tolerance })
  }

  report
}

spec fn is_found(finding: Finding, baseline: Part, reported: Part) -> Bool {
  expected = part_at(baseline, finding.steps_back.reversed())
  found = part_at(reported, finding.steps_back.reversed())
  has_drifted(expected, found)
    and identical(finding.baseline, expected.value)
    and identical(finding.reported, found.value)
    and finding.tolerance == declared_tolerance(expected, found)
}

spec fn reaches(findings: [Finding], steps: [Step]) -> Bool {
  any finding in findings { finding.steps_back.reversed().is_prefix_of(steps) }
}

// The findings cover every place that has drifted, in or below one part of a group.
spec fn is_complete_under(step: Step, findings: [Finding], baseline: Part, reported: Part) -> Bool {
  every steps: List<Step> {
    if steps.first() == step and has_drifted(part_at(baseline, steps), part_at(reported, steps)) {
      reaches(findings, steps)
    }
  }
}

fn findings_between(baseline: Part, reported: Part) -> List<Finding> {
  claim every finding in result { is_found(finding, baseline, reported) }
  claim every steps: List<Step> {
    if has_drifted(part_at(baseline, steps), part_at(reported, steps)) { reaches(result, steps) }
  }

  claim if identical(baseline, reported) { result.is_empty() }
  claim terminates

  if baseline.value is :group(a, expected) and reported.value is :group(b, found) and a == b {
    var findings = List<Finding>()
    for step, part in expected {
      invariant every finding in findings { is_found(finding, baseline, reported) }
      invariant every done, _ in expected {
        _rest.has(done) or is_complete_under(done, findings, baseline, reported)
      }

      add_under(step, findings_between(part, found.get(step) else missing_part), edit findings)
    }

    for step, part in found {
      invariant every done, _ in found {
        _rest.has(done) or is_complete_under(done, findings, baseline, reported)
      }

      if not expected.has(step) {
        add_under(step, finding_of(missing_part, part), edit findings)
      }
    }

    return findings
  }

  finding_of(baseline, reported)
}

// Compares two parts as wholes, so there's one finding or none.
fn finding_of(baseline: Part, reported: Part) -> List<Finding> {
  tolerance = if baseline.value is :missing { reported.tolerance } else { baseline.tolerance }
  if matches(baseline.value, reported.value, tolerance) { return [] }
  [Finding { steps_back: [], baseline: baseline.value, reported: reported.value, tolerance }]
}

// Adds the findings of the part that `step` leads to.
fn add_under(step: Step, take inner: List<Finding>, edit findings: List<Finding>) {
  claim every steps: List<Step> {
    if reaches(old findings, steps) or (steps.first() == step and reaches(inner, steps[1..])) {
      reaches(findings, steps)
    }
  }

  for finding in take inner {
    var outer = finding
    outer.steps_back.push(step)
    findings.push(outer)
  }
}
