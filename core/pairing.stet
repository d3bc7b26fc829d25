// Entries of a Map, a Set or an unordered list look alike if they go by the same key. A tree
// numbers such lookalikes as they come. This renumbers the reported ones, so that each meets its
// partner in the baseline, and is proved to lose and alter none of them.
//
// Which are partners is left to partners/, where that choice is only tested. Its choice.stet has a
// map of that folder.

import ./drifts { Drift, drifts_between, has_any_drift, is_complete, is_real }
import ./numbering { has_lookalikes, is_named, numbered_key, repeated_key, unnumbered }
import ./pairing_spec {
  are_apart, inner, is_renumbering, is_repeated, is_right_elsewhere, keeps_the_rest, may_move,
}
import ./partners/choice
import ./values { Part, Step }

// Pairs the lookalike keys, and then lists the drifts.
pub fn drifts_once_paired(baseline: Part, take reported: Part) -> List<Drift> {
  claim every drift in result { is_real(drift, baseline, paired(baseline, reported)) }
  claim is_complete(result, baseline, paired(baseline, reported))
  claim is_right_elsewhere(result, baseline, reported)
  claim if identical(baseline, reported) { result.is_empty() }

  drifts_between(baseline, paired(baseline, reported))
}

// Returns `reported`, with its lookalike keys renumbered to give the fewest drifts from `baseline`.
pub fn paired(baseline: Part, take reported: Part) -> Part {
  claim is_renumbering(baseline, reported, result)
  claim keeps_the_rest(baseline, reported, result)
  claim if identical(baseline, reported) { identical(result, reported) }

  var tree = reported
  pair_up(baseline, edit tree)
  tree
}

fn pair_up(baseline: Part, edit reported: Part) {
  claim is_renumbering(baseline, old reported, reported)
  claim keeps_the_rest(baseline, old reported, reported)
  claim if identical(baseline, old reported) { identical(reported, old reported) }

  needs_renumbering =
    (has_lookalikes(baseline) or has_lookalikes(reported)) and has_any_drift(baseline, reported)

  if baseline.value is :group(a, expected) and edit reported.value is :group(b, found) and a == b {
    if needs_renumbering { found = renumbered(expected, found) }
    spec before = found
    for step, edit part in found {
      invariant found.size == before.size
      invariant every i, was in before.entry_list() {
        now = found.entry_list()[i]
        now.key == was.key and is_renumbering(inner(baseline, was.key), was.value, now.value)
      }

      invariant every key: Step { found.has(key) == before.has(key) }
      invariant every key, was in before {
        found.get(key) is some(now)
          and keeps_the_rest(inner(baseline, key), was, now)
          and (not _rest.has(key) or identical(was, now))
      }

      if part.value is :group(_, _) and expected.get(step) is some(other) {
        pair_up(other, edit part)
      }
    }
  }
}

fn renumbered(expected: Map<Step, Part>, take found: Map<Step, Part>) -> Map<Step, Part> {
  claim result.size == found.size
  claim every i, entry in found.entry_list() {
    may_move(entry.key, result.entry_list()[i].key, expected, found)
      and identical(entry.value, result.entry_list()[i].value)
  }

  pairs = best_pairs(expected, found)
  spec entries = found.entry_list()
  var moved = Map<Step, Part>()
  moved.reserve(found.size)
  for i, (step, part) in take found.into_list() {
    invariant moved.size == i
    invariant every j, entry in moved.entry_list() {
      entry.key == (pairs.get(entries[j].key) else entries[j].key)
        and identical(entry.value, entries[j].value)
    }

    moved[pairs.get(step) else step] = part
  }

  moved
}

// Says where each of the lookalike entries in `found` moves to.
fn best_pairs(expected: Map<Step, Part>, found: Map<Step, Part>) -> Map<Step, Step> {
  claim every step, to in result { may_move(step, to, expected, found) }
  claim are_apart(result, found)

  var keys = Set<Text>(), pairs = Map<Step, Step>()
  add_repeated_keys(expected, edit keys)
  add_repeated_keys(found, edit keys)
  for key in keys {
    invariant every step, to in pairs { may_move(step, to, expected, found) }
    invariant are_apart(pairs, found)
    invariant every step, to in pairs {
      every text in keys {
        if _rest.has(text) { not is_named(step, text) and not is_named(to, text) }
      }
    }

    add_pairs(key, expected, found, edit pairs)
  }

  pairs
}

fn add_repeated_keys(entries: Map<Step, Part>, edit keys: Set<Text>) {
  claim every key in keys { (old keys).has(key) or is_repeated(key, entries) }

  for step, _ in entries {
    if repeated_key(step) is some(key) { keys.add(key) }
  }
}

// Adds the new step of each entry of `found` whose key prints as `key`.
fn add_pairs(
  key: Str,
  expected: Map<Step, Part>,
  found: Map<Step, Part>,
  edit pairs: Map<Step, Step>,
) {
  proved require are_apart(pairs, found)
  proved require every step, to in pairs { not is_named(step, key) and not is_named(to, key) }

  claim are_apart(pairs, found)
  claim every step, to in pairs {
    (old pairs).get(step) == to or (is_named(step, key) and is_named(to, key))
  }

  alike = lookalikes(key, expected, found)
  new_pairs = pairs_for(alike.steps, alike.expected, alike.found)
  spec before = pairs
  spec all = new_pairs
  for row, to in take new_pairs {
    invariant every step, was in before { pairs.get(step) == was }
    invariant every i in 0..row { pairs.get(alike.steps[alike.positions[i]]) == all[i] }
    invariant every step, _ in pairs {
      before.has(step) or any i in 0..row { step == alike.steps[alike.positions[i]] }
    }

    pairs[alike.steps[alike.positions[row]]] = to
  }
}

// The entries of the two sides whose keys print as one text.
data Lookalikes {
  steps: List<Step> = [],  // Those that either side has, in the order of their numbers.
  expected: List<read Part> = [],
  found: List<read Part> = [],
  positions: List<Size> = [],  // Where each of `found` is in `steps`.
}

fn lookalikes(key: Str, expected: Map<Step, Part>, found: Map<Step, Part>) -> Lookalikes {
  from expected, found
  require unnumbered(key) == key
  claim result.steps.all_distinct(step => step)
  claim every step in result.steps { is_named(step, key) }
  claim result.positions.size == result.found.size
  claim every position in result.positions {
    position < result.steps.size and found.has(result.steps[position])
  }

  claim result.positions.all_distinct(position => position)
  claim every position, step in result.steps {
    if found.has(step) { result.positions.has(position) }
  }

  var alike = Lookalikes {}
  for position in 0..expected.size + found.size {
    step = numbered_key(key, position + 1)
    if expected.get(step) is some(part) { alike.expected.push(part) }
    if found.get(step) is some(part) {
      alike.found.push(part)
      alike.positions.push(position)
    } else if alike.expected.size <= position {
      break
    }

    alike.steps.push(step)
  }

  alike
}

// Moves each of `found` to one of `steps`, which begins with those of `expected`.
fn pairs_for(steps: [Step], expected: [read Part], found: [read Part]) -> List<Step> {
  claim result.size == found.size
  claim every step in result { steps.has(step) }
  claim if steps.all_distinct(step => step) { result.all_distinct(step => step) }

  checked_positions(expected, found).map(position => steps[position])
}

// The proofs stop here. They know nothing of which partners are chosen, so this checks the one
// thing that they need: an entry would be lost if two were given one position.
fn checked_positions(expected: [read Part], found: [read Part]) -> List<Int> {
  claim result.size == found.size
  claim result.all_distinct(position => position)

  if found.is_empty() { return [] }

  chosen = choice.best_positions(expected, found)
  var checked = List<Int>(), is_taken = List.filled(max(expected.size, found.size), false)
  for row in 0..found.size {
    invariant every position in checked { 0 <= position < is_taken.size and is_taken[position] }

    position = chosen[row] else panic("each entry is paired or left over")
    if replace(edit is_taken[position], true) { panic("each position goes to just one entry") }
    checked.push(position)
  }

  checked
}
