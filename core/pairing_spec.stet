// The terms that pairing's claims are stated in. They hold whichever partners are chosen. Those
// that look for lookalikes spell out " #2" for themselves, so that they check `repeated_key`.

import ./drifts { Drift, covers, has_drifted, is_real, part_at }
import ./numbering { is_named, unnumbered }
import ./values { Part, Step }

// `after` has each entry of `before` once, in the same order and with the same values, at every
// depth. Only the numbers of lookalikes may differ.
pub spec fn is_renumbering(baseline: Part, before: Part, after: Part) -> Bool {
  if identical(before, after) { return true }

  baseline.value is :group(_, expected)
    and before.value is :group(shape, entries)
    and after.value is :group(new_shape, moved)
    and new_shape == shape
    and after.tolerance == before.tolerance
    and moved.size == entries.size
    and every i, was in entries.entry_list() {
      now = moved.entry_list()[i]
      may_move(was.key, now.key, expected, entries)
        and is_renumbering(inner(baseline, now.key), was.value, now.value)
    }
}

// An entry keeps its step, unless it has lookalikes, and then only its number may change.
pub spec fn may_move(
  from: Step,
  to: Step,
  expected: Map<Step, Part>,
  found: Map<Step, Part>,
) -> Bool {
  from == to
    or (from is :key(key)
      and is_named(to, unnumbered(key))
      and (is_repeated(unnumbered(key), expected) or is_repeated(unnumbered(key), found)))
}

pub spec fn is_repeated(text: [u8], entries: Map<Step, Part>) -> Bool {
  any step, _ in entries { step is :key(key) and key.bytes == text + " #2" }
}

// Outside the groups that have lookalikes, the report is what it would be with no pairing.
pub spec fn is_right_elsewhere(report: [Drift], baseline: Part, reported: Part) -> Bool {
  (every drift in report {
    if avoids_lookalikes(baseline, reported, drift.steps) { is_real(drift, baseline, reported) }
  })
    and every steps: List<Step> {
      if avoids_lookalikes(baseline, reported, steps)
          and has_drifted(part_at(baseline, steps), part_at(reported, steps)) {
        covers(report, steps)
      }
    }
}

// The path doesn't go through a group that has lookalikes on either side.
pub spec fn avoids_lookalikes(baseline: Part, reported: Part, steps: [Step]) -> Bool {
  claim result or baseline.value is :group(_, _) or reported.value is :group(_, _)

  if steps.is_empty() { return true }
  not is_numbered(baseline)
    and not is_numbered(reported)
    and avoids_lookalikes(inner(baseline, steps[0]), inner(reported, steps[0]), steps[1..])
}

spec fn is_numbered(part: Part) -> Bool {
  part.value is :group(shape, entries)
    and shape.is_unordered()
    and any step, _ in entries { step is :key(key) and key.ends_with(" #2") }
}

// Pairing may only change a group that's compared part by part, and it's still one afterward.
spec fn is_kept(baseline: Part, before: Part, after: Part) -> Bool {
  identical(before, after) or (are_alike(baseline, before) and are_alike(baseline, after))
}

spec fn are_alike(a: Part, b: Part) -> Bool {
  a.value is :group(shape, _) and b.value is :group(other, _) and shape == other
}

pub spec fn keeps_the_rest(baseline: Part, before: Part, after: Part) -> Bool {
  every steps: List<Step> {
    if avoids_lookalikes(baseline, before, steps) {
      is_kept(part_at(baseline, steps), part_at(before, steps), part_at(after, steps))
    }
  }
}

pub spec fn inner(part: Part, step: Step) -> Part {
  if part.value is :group(_, parts) and parts.get(step) is some(found) { return found }
  Part { value: :missing, tolerance: :exact }
}

// No two entries move to one step, and none moves onto an entry that stays.
pub spec fn are_apart(pairs: Map<Step, Step>, found: Map<Step, Part>) -> Bool {
  every step, to in pairs {
    (pairs.has(to) or not found.has(to))
      and every other, other_to in pairs { step == other or to != other_to }
  }
}
