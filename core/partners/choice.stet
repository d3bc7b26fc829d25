// Chooses each lookalike's partner: for the fewest drifts, then the fewest changes, and then low
// with low. This folder's answers are only tested, and pairing.stet checks what its proofs need of
// them.
//
// Both sides are sorted by ordering.stet, so the order that they came in makes no difference. Then
// `partners` takes the first of these that applies.
//
// 1. Low with low, if that plainly can't be bettered.
// 2. small.stet's `weigh_every_pair`, for up to 12 on the side that has fewer, with no lookalikes
//    inside them. It gives up if its totals might overflow.
// 3. Low with low, if that can't be bettered once the lookalikes inside them are paired too. From
//    here on, each different value has an id from catalog.stet, and distances.stet counts the
//    drifts between two ids.
// 4. distances.stet's `search_for_partners`. That runs assignment.stet, which sets prices, while
//    seating.stet makes the moves that they allow, and index.stet weighs one value against many.
//
// Two values may each hold a bag, which is a group of lookalikes inside them. Only the number of
// drifts matters then, and distances.stet's `bag_drifts` finds that by the first of these that
// applies.
//
// a. `most_matches`, in one pass, for single values that have no default.
// b. `small_bag_drifts`, for up to 16 on each side.
// c. assignment.stet again.
//
// So there are three searches for a cheapest pairing. assignment.stet could do every job, and the
// other two are kept for speed, as measured by bench/main.stet.
//
// - Step 2 has its own, `cheapest`. Without it, `small-groups 30000` takes a fifth longer. It can't
//   use the graph library's, whose costs are too narrow to settle ties.
// - Step b uses the graph library's. Without it, `mixers-unrelated 1000` takes three times as long,
//   and with `cheapest` in its place, a quarter longer.

import ../drifts { has_any_drift }
import ../values { Part }
import ./catalog { Catalog }
import ./distances
import ./ordering
import ./small

// For each of `found`, the position in `expected` of its partner. Those that are left over get the
// positions after the last, from low to high, so every one gets a position.
pub fn best_positions(expected: [read Part], found: [read Part]) -> List<Int?> {
  (expected_order, found_order) = (ordering.low_to_high(expected), ordering.low_to_high(found))
  (baseline, unit) = (parts_at(expected, expected_order), parts_at(found, found_order))
  var positions = List<Int?>.filled(found.size, none)
  if unit.size < baseline.size {
    for i, j in partners(unit, baseline) { positions[found_order[i]] = expected_order[j] }
  } else {
    for i, j in partners(baseline, unit) { positions[found_order[j]] = expected_order[i] }
  }

  for rank, row in found_order.filter(row => positions[row] is none) {
    positions[row] = expected.size + rank
  }

  positions
}

fn parts_at(parts: [read Part], positions: [Int]) -> List<read Part> {
  from parts

  var ordered = List<read Part>()
  for position in positions { ordered.push(parts[position]) }
  ordered
}

// For each of `few`, the position of its partner in `many`. Both are sorted from low to high.
fn partners(few: [read Part], many: [read Part]) -> List<Size> {
  // Sorting is often enough, and then there's no need to compare each entry with all the others.
  low_with_low = List<Size>.filled_by(few.size, position => position)
  is_plainly_enough = if few.size == many.size {
    not low_with_low.any(i => has_any_drift(few[i], many[i]))
  } else {
    low_with_low.all(i => few[i].value == many[i].value)
  }

  if is_plainly_enough { return low_with_low }
  if small.weigh_every_pair(few, many) is some(found) { return found }

  // Sorting may still be enough, once the lookalikes inside them are paired.
  var catalog = Catalog.new()
  (rows, columns) = (catalog.add(few), catalog.add(many))
  is_report_empty = few.size == many.size
    and low_with_low.all(i => distances.drifts(catalog, rows[i], columns[i]) == 0)
  if is_report_empty or rows == columns[..few.size] { return low_with_low }

  distances.search_for_partners(catalog, rows, columns)
}
