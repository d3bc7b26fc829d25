// A Map's keys look alike if they differ only in skipped fields, and a Set's members if they differ
// only in fields that are skipped or may stray. A tree numbers such lookalikes as they come. This
// renumbers the reported ones, so that each meets the baseline's entry that it's most like.

import graph
import ./drifts { Drift, covers, drifts_between, has_drifted, is_complete, is_real, part_at }
import ./matching { matches }
import ./values { Part, Step }

// The step to the entry that's `number`th, from 1, of those whose keys print as `text`.
pub fn numbered_key(text: Str, number: Int) -> Step {
  :key(if number == 1 { text } else { "{text} #{number}" })
}

// Pairs the lookalike keys, and then lists the drifts.
pub fn drifts_once_paired(baseline: Part, take reported: Part) -> List<Drift> {
  claim every drift in result { is_real(drift, baseline, paired(baseline, reported)) }
  claim is_complete(result, baseline, paired(baseline, reported))
  claim is_right_elsewhere(result, baseline, reported)
  claim if identical(baseline, reported) { result.is_empty() }

  drifts_between(baseline, paired(baseline, reported))
}

// Outside the Maps and Sets that have lookalikes, the report is what it would be with no pairing.
pub spec fn is_right_elsewhere(report: [Drift], baseline: Part, reported: Part) -> Bool {
  (every drift in report {
    if avoids_lookalikes(baseline, reported, drift.steps) { is_real(drift, baseline, reported) }
  })
    and every steps: List<Step> {
      if avoids_lookalikes(baseline, reported, steps)
          and has_drifted(part_at(baseline, steps), part_at(reported, steps)) {
        covers(report, steps)
      }
    }
}

// The path doesn't go through a Map or a Set that has lookalikes on either side.
pub spec fn avoids_lookalikes(baseline: Part, reported: Part, steps: [Step]) -> Bool {
  claim result or baseline.value is :group(_, _) or reported.value is :group(_, _)

  if steps.is_empty() { return true }
  not is_numbered(baseline)
    and not is_numbered(reported)
    and avoids_lookalikes(inner(baseline, steps[0]), inner(reported, steps[0]), steps[1..])
}

spec fn is_numbered(part: Part) -> Bool {
  part.value is :group(:map | :set, entries)
    and any step, _ in entries { step is :key(key) and key.ends_with(" #2") }
}

// Pairing may only change a group that's compared part by part, and it's still one afterward.
spec fn is_kept(baseline: Part, before: Part, after: Part) -> Bool {
  identical(before, after) or (are_alike(baseline, before) and are_alike(baseline, after))
}

spec fn are_alike(a: Part, b: Part) -> Bool {
  a.value is :group(shape, _) and b.value is :group(other, _) and shape == other
}

spec fn keeps_the_rest(baseline: Part, before: Part, after: Part) -> Bool {
  every steps: List<Step> {
    if avoids_lookalikes(baseline, before, steps) {
      is_kept(part_at(baseline, steps), part_at(before, steps), part_at(after, steps))
    }
  }
}

spec fn inner(part: Part, step: Step) -> Part {
  if part.value is :group(_, parts) and parts.get(step) is some(found) { return found }
  Part { value: :missing, tolerance: :exact }
}

// Returns `reported`, with its lookalike keys renumbered to give the fewest drifts from `baseline`.
pub fn paired(baseline: Part, take reported: Part) -> Part {
  claim keeps_the_rest(baseline, reported, result)
  claim if identical(baseline, reported) { identical(result, reported) }

  var tree = reported
  pair_up(baseline, edit tree)
  tree
}

fn pair_up(baseline: Part, edit reported: Part) {
  claim keeps_the_rest(baseline, old reported, reported)
  claim if identical(baseline, old reported) { identical(reported, old reported) }

  needs_renumbering = (has_lookalikes(baseline) or has_lookalikes(reported))
    and not drifts_between(baseline, reported).is_empty()

  if baseline.value is :group(a, expected) and edit reported.value is :group(b, found) and a == b {
    if needs_renumbering { found = renumbered(expected, found) }
    spec before = found
    for step, edit part in found {
      invariant every key: Step { found.has(key) == before.has(key) }
      invariant every key, was in before {
        found.get(key) is some(now)
          and keeps_the_rest(inner(baseline, key), was, now)
          and (not _rest.has(key) or identical(was, now))
      }

      if part.value is :group(_, _) and expected.get(step) is some(other) {
        pair_up(other, edit part)
      }
    }
  }
}

fn has_lookalikes(part: Part) -> Bool {
  part.value is :group(:map | :set, entries)
    and entries.any((step, _) => repeated_key(step) is not none)
}

// The key's text, if this is the second entry to have it. No key prints with this ending by itself,
// since text is quoted.
fn repeated_key(step: Step) -> Str? {
  :key(key) = step else return none
  key.strip_suffix(" #2")
}

fn renumbered(expected: Map<Step, Part>, found: Map<Step, Part>) -> Map<Step, Part> {
  pairs = best_pairs(expected, found)
  Map.of_pairs(found.map((step, part) => (pairs.get(step)?.step else step, part)))
}

// How two parts differ, once the lookalikes inside them are paired.
data Distance { drifts: Int, is_changed: Bool }

// Where a reported entry moves to. It has no distance if the baseline has no entry there.
data Pair { step: Step, distance: Distance? }

// This only counts, and visits each pair of places once. Calling `paired` here would double the
// work at each level, since `pair_up` goes on to pair the entries that were chosen.
fn distance_between(baseline: Part, reported: Part) -> Distance {
  if baseline.value is :group(a, expected) and reported.value is :group(b, found) and a == b {
    needs_pairs = has_lookalikes(baseline) or has_lookalikes(reported)

    // allow(may-not-terminate): each call that leads back here goes a level down both trees.
    pairs = if needs_pairs { best_pairs(expected, found) } else { Map() }
    var drifts = 0, is_changed = false, unpaired = expected.size + found.size
    for step, part in found {
      distance = match pairs.get(step) {
        some(pair) => pair.distance else continue
        none => distance_between(expected.get(step) else continue, part)
      }

      drifts += distance.drifts
      is_changed = is_changed or distance.is_changed
      unpaired -= 2
    }

    return Distance { drifts: drifts + unpaired, is_changed: is_changed or unpaired > 0 }
  }

  Distance {
    drifts: if matches(baseline.value, reported.value, baseline.tolerance) { 0 } else { 1 },
    is_changed: not matches(baseline.value, reported.value, :exact),
  }
}

// Has a Pair for each of the lookalike entries in `found`.
fn best_pairs(expected: Map<Step, Part>, found: Map<Step, Part>) -> Map<Step, Pair> {
  var pairs = Map<Step, Pair>()
  for key in Set<Text>.of((expected.keys() + found.keys()).filter_map(step => repeated_key(step))) {
    for index, pair in pairs_for(key, lookalikes(key, expected), lookalikes(key, found)) {
      pairs[numbered_key(key, index + 1)] = pair
    }
  }

  pairs
}

fn lookalikes(key: Str, entries: Map<Step, Part>) -> List<read Part> {
  from entries

  var parts = List<read Part>()
  for number in 1..=entries.size {
    part = entries.get(numbered_key(key, number)) else break
    parts.push(part)
  }

  parts
}

fn pairs_for(key: Str, expected: [read Part], found: [read Part]) -> List<Pair> {
  // One drift outweighs a change in every pair, so changes only settle ties.
  drift_cost = min(expected.size, found.size) + 1
  var costs = List<u32>()
  for part in found {
    for other in expected {
      distance = distance_between(other, part)
      costs.push(u32(distance.drifts * drift_cost + if distance.is_changed { 1 } else { 0 }))
    }
  }

  var pairs = List<Pair>()
  for row, place in best_places(found.size, expected.size, costs) {
    var pair = Pair { step: numbered_key(key, place + 1), distance: none }
    if place < expected.size {
      cost = Int(costs[row * expected.size + place])
      pair.distance = Distance { drifts: cost / drift_cost, is_changed: cost % drift_cost != 0 }
    }

    pairs.push(pair)
  }

  pairs
}

// For each row of `costs`, the column that it's paired with. Rows that are left over get the places
// after the last column. They're paired in order unless another way costs less.
fn best_places(rows: Size, columns: Size, costs: [u32]) -> List<Int> {
  var places = List<Int>(), spare: Int = columns, saved = 0
  for row, column in graph.min_cost_assignment(rows, columns, costs) {
    if row < columns { saved += costs[row * columns + row] }
    if column is some(place) {
      saved -= costs[row * columns + place]
      places.push(place)
    } else {
      places.push(spare)
      spare += 1
    }
  }

  if saved > 0 { places } else { List.filled_by(rows, row => row) }
}
