// Entries of a Map, a Set or an unordered list look alike if they go by the same key. A tree
// numbers such lookalikes as they come. This renumbers the reported ones, so that each meets the
// baseline's entry that it's most like. Ties are settled by the entries' values, so the order that
// they came in makes no difference.

import ./catalog { Catalog }
import ./distances
import ./drifts { Drift, drifts_between, has_any_drift, is_complete, is_real }
import ./numbering { has_lookalikes, is_named, numbered_key, repeated_key, unnumbered }
import ./ordering
import ./pairing_spec {
  are_apart, inner, is_renumbering, is_repeated, is_right_elsewhere, keeps_the_rest, may_move,
}
import ./small
import ./values { Part, Step }

// Pairs the lookalike keys, and then lists the drifts.
pub fn drifts_once_paired(baseline: Part, take reported: Part) -> List<Drift> {
  claim every drift in result { is_real(drift, baseline, paired(baseline, reported)) }
  claim is_complete(result, baseline, paired(baseline, reported))
  claim is_right_elsewhere(result, baseline, reported)
  claim if identical(baseline, reported) { result.is_empty() }

  drifts_between(baseline, paired(baseline, reported))
}

// Returns `reported`, with its lookalike keys renumbered to give the fewest drifts from `baseline`.
pub fn paired(baseline: Part, take reported: Part) -> Part {
  claim is_renumbering(baseline, reported, result)
  claim keeps_the_rest(baseline, reported, result)
  claim if identical(baseline, reported) { identical(result, reported) }

  var tree = reported
  pair_up(baseline, edit tree)
  tree
}

fn pair_up(baseline: Part, edit reported: Part) {
  claim is_renumbering(baseline, old reported, reported)
  claim keeps_the_rest(baseline, old reported, reported)
  claim if identical(baseline, old reported) { identical(reported, old reported) }

  needs_renumbering =
    (has_lookalikes(baseline) or has_lookalikes(reported)) and has_any_drift(baseline, reported)

  if baseline.value is :group(a, expected) and edit reported.value is :group(b, found) and a == b {
    if needs_renumbering { found = renumbered(expected, found) }
    spec before = found
    for step, edit part in found {
      invariant found.size == before.size
      invariant every i, was in before.entry_list() {
        now = found.entry_list()[i]
        now.key == was.key and is_renumbering(inner(baseline, was.key), was.value, now.value)
      }

      invariant every key: Step { found.has(key) == before.has(key) }
      invariant every key, was in before {
        found.get(key) is some(now)
          and keeps_the_rest(inner(baseline, key), was, now)
          and (not _rest.has(key) or identical(was, now))
      }

      if part.value is :group(_, _) and expected.get(step) is some(other) {
        pair_up(other, edit part)
      }
    }
  }
}

fn renumbered(expected: Map<Step, Part>, take found: Map<Step, Part>) -> Map<Step, Part> {
  claim result.size == found.size
  claim every i, entry in found.entry_list() {
    may_move(entry.key, result.entry_list()[i].key, expected, found)
      and identical(entry.value, result.entry_list()[i].value)
  }

  pairs = best_pairs(expected, found)
  spec entries = found.entry_list()
  var moved = Map<Step, Part>()
  moved.reserve(found.size)
  for i, (step, part) in take found.into_list() {
    invariant moved.size == i
    invariant every j, entry in moved.entry_list() {
      entry.key == (pairs.get(entries[j].key) else entries[j].key)
        and identical(entry.value, entries[j].value)
    }

    moved[pairs.get(step) else step] = part
  }

  moved
}

// Says where each of the lookalike entries in `found` moves to.
fn best_pairs(expected: Map<Step, Part>, found: Map<Step, Part>) -> Map<Step, Step> {
  claim every step, to in result { may_move(step, to, expected, found) }
  claim are_apart(result, found)

  var keys = Set<Text>(), pairs = Map<Step, Step>()
  add_repeated_keys(expected, edit keys)
  add_repeated_keys(found, edit keys)
  for key in keys {
    invariant every step, to in pairs { may_move(step, to, expected, found) }
    invariant are_apart(pairs, found)
    invariant every step, to in pairs {
      every text in keys {
        if _rest.has(text) { not is_named(step, text) and not is_named(to, text) }
      }
    }

    add_pairs(key, expected, found, edit pairs)
  }

  pairs
}

fn add_repeated_keys(entries: Map<Step, Part>, edit keys: Set<Text>) {
  claim every key in keys { (old keys).has(key) or is_repeated(key, entries) }

  for step, _ in entries {
    if repeated_key(step) is some(key) { keys.add(key) }
  }
}

// Adds the new step of each entry of `found` whose key prints as `key`.
fn add_pairs(
  key: Str,
  expected: Map<Step, Part>,
  found: Map<Step, Part>,
  edit pairs: Map<Step, Step>,
) {
  proved require are_apart(pairs, found)
  proved require every step, to in pairs { not is_named(step, key) and not is_named(to, key) }

  claim are_apart(pairs, found)
  claim every step, to in pairs {
    (old pairs).get(step) == to or (is_named(step, key) and is_named(to, key))
  }

  alike = lookalikes(key, expected, found)
  new_pairs = pairs_for(alike.steps, alike.expected, alike.found)
  spec before = pairs
  spec all = new_pairs
  for row, to in take new_pairs {
    invariant every step, was in before { pairs.get(step) == was }
    invariant every i in 0..row { pairs.get(alike.steps[alike.places[i]]) == all[i] }
    invariant every step, _ in pairs {
      before.has(step) or any i in 0..row { step == alike.steps[alike.places[i]] }
    }

    pairs[alike.steps[alike.places[row]]] = to
  }
}

// The entries of the two sides whose keys print as one text.
data Lookalikes {
  steps: List<Step> = [],  // Those that either side has, in the order of their numbers.
  expected: List<read Part> = [],
  found: List<read Part> = [],
  places: List<Size> = [],  // Where each of `found` is in `steps`.
}

fn lookalikes(key: Str, expected: Map<Step, Part>, found: Map<Step, Part>) -> Lookalikes {
  from expected, found
  require unnumbered(key) == key
  claim result.steps.all_distinct(step => step)
  claim every step in result.steps { is_named(step, key) }
  claim result.places.size == result.found.size
  claim every place in result.places {
    place < result.steps.size and found.has(result.steps[place])
  }

  claim result.places.all_distinct(place => place)
  claim every place, step in result.steps {
    if found.has(step) { result.places.has(place) }
  }

  var alike = Lookalikes {}
  for place in 0..expected.size + found.size {
    step = numbered_key(key, place + 1)
    if expected.get(step) is some(part) { alike.expected.push(part) }
    if found.get(step) is some(part) {
      alike.found.push(part)
      alike.places.push(place)
    } else if alike.expected.size <= place {
      break
    }

    alike.steps.push(step)
  }

  alike
}

// Moves each of `found` to one of `steps`, which begins with those of `expected`.
fn pairs_for(steps: [Step], expected: [read Part], found: [read Part]) -> List<Step> {
  claim result.size == found.size
  claim every step in result { steps.has(step) }
  claim if steps.all_distinct(step => step) { result.all_distinct(step => step) }

  best_places(expected, found).map(place => steps[place])
}

// For each of `found`, the position in `expected` of its pair. Those that are left over get the
// places after the last, from low to high. Nothing here depends on the order that `found` came in.
fn best_places(expected: [read Part], found: [read Part]) -> List<Int> {
  claim result.size == found.size
  claim result.all_distinct(place => place)

  if found.is_empty() { return [] }

  (expected_order, found_order) = (ordering.low_to_high(expected), ordering.low_to_high(found))
  (baseline, unit) = (in_order(expected, expected_order), in_order(found, found_order))
  var places = List<Int?>.filled(found.size, none)
  if unit.size < baseline.size {
    for i, j in partners(unit, baseline) { places[found_order[i]] = expected_order[j] }
  } else {
    for i, j in partners(baseline, unit) { places[found_order[j]] = expected_order[i] }
  }

  for rank, row in found_order.filter(row => places[row] is none) {
    places[row] = expected.size + rank
  }

  // The search isn't proved, and an entry would be lost if it gave two of them one place.
  var checked = List<Int>(), is_taken = List.filled(max(expected.size, found.size), false)
  for row in 0..found.size {
    invariant every place in checked { 0 <= place < is_taken.size and is_taken[place] }

    place = places[row] else panic("each entry is paired or left over")
    if replace(edit is_taken[place], true) { panic("each place goes to just one entry") }
    checked.push(place)
  }

  checked
}

fn in_order(parts: [read Part], positions: [Int]) -> List<read Part> {
  from parts

  var ordered = List<read Part>()
  for position in positions { ordered.push(parts[position]) }
  ordered
}

// For each of `few`, the position of its pair in `many`. Both are sorted from low to high.
fn partners(few: [read Part], many: [read Part]) -> List<Size> {
  // Sorting is often enough, and then there's no need to compare each entry with all the others.
  in_order = List<Size>.filled_by(few.size, position => position)
  is_plainly_enough = if few.size == many.size {
    not in_order.any(i => has_any_drift(few[i], many[i]))
  } else {
    in_order.all(i => few[i].value == many[i].value)
  }

  if is_plainly_enough { return in_order }
  if small.best_partners(few, many) is some(found) { return found }

  // Sorting may still be enough, once the lookalikes inside them are paired.
  var catalog = Catalog.new()
  (rows, columns) = (catalog.add(few), catalog.add(many))
  is_report_empty =
    few.size == many.size and in_order.all(i => distances.drifts(catalog, rows[i], columns[i]) == 0)
  if is_report_empty or rows == columns[..few.size] { return in_order }

  distances.best_partners(catalog, rows, columns)
}
