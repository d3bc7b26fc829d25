// Pairs a few lookalikes by weighing every pair. A record may have thousands of such groups, and a
// catalog and a search would take longer to set up for each than this takes.

import ../matching { matches }
import ../numbering { has_lookalikes }
import ../values { Part }
import ./assignment { drift_cost }

// Past this, the search for many is as quick.
const most_rows = 12

// No pair may cost more than this. `cheapest` adds up as many as `most_rows` costs in a price, and
// takes two prices from a cost, so this leaves seven of an i128's bits spare for that.
const most_cost: i128 = 1 << 120

// For each of `few`, the position of its partner in `many`. Both are sorted from low to high.
// Returns none if there are too many, if a total might overflow, or if they have lookalikes inside
// them.
pub fn weigh_every_pair(few: [read Part], many: [read Part]) -> List<Size>? {
  if few.size > most_rows { return none }

  // A pairing's positions are the last digits of its total, in this base, so they settle ties.
  base = i128(many.size)
  var digits: i128 = 1
  for _ in few { digits = try digits.checked_mul(base) }

  // With more drifts than this in a pair, its cost might be over `most_cost`.
  most = most_cost / digits / drift_cost(few.size) - 1

  var costs = List<i128>(), digit = digits
  costs.reserve(few.size * many.size)
  for part in few {
    digit /= base
    for column, other in many {
      var distance = Distance {}
      if not distance.add(part, other) or distance.drifts > most { return none }
      cost = distance.drifts * drift_cost(few.size) + Int(distance.is_changed)
      costs.push(digits * cost + digit * column)
    }
  }

  cheapest(costs, few.size, many.size)
}

data Distance { drifts: Int = 0, is_changed: Bool = false }

// Adds how two parts differ, or returns false if they have lookalikes.
fn Distance.add(edit self, baseline: Part, reported: Part) -> Bool {
  if baseline.value is :group(a, expected) and reported.value is :group(b, found) and a == b {
    if has_lookalikes(baseline) or has_lookalikes(reported) { return false }

    var unpaired = expected.size + found.size
    for i in 0..expected.size {
      // Two records, cases or lists of one type have their parts in the same order.
      j = if a.is_unordered() { found.position(expected.key_at(i)) else continue } else { i }
      if j == found.size { break }

      // allow(may-not-terminate): each call goes a level down both trees.
      if not @add(expected.value_at(i), found.value_at(j)) { return false }
      unpaired -= 2
    }

    @drifts += unpaired
    @is_changed = @is_changed or unpaired > 0
  } else if not matches(baseline.value, reported.value, :exact) {
    @drifts += Int(not matches(baseline.value, reported.value, baseline.tolerance))
    @is_changed = true
  }

  true
}

// What the Hungarian method keeps for a column, as it seats one row after another.
data Column {
  occupant: Size,
  price: i128 = 0,
  offer: i128 = 0,
  before: Size = 0,
  is_reached: Bool = false,
}

// For each row, its column in the cheapest way. `costs` has one row after another.
fn cheapest(costs: [i128], rows: Size, size: Size) -> List<Size> {
  // A free column's occupant is `rows`. There's one more column at the end, where each row starts.
  var columns = List.filled(size + 1, Column { occupant: rows })
  var prices = List.filled(rows, i128(0))
  for new_row in 0..rows {
    for edit column in columns {
      (column.offer, column.is_reached) = (i128.max_value(), false)
    }

    columns[size].occupant = new_row
    var at: Size = size
    while columns[at].occupant != rows {
      columns[at].is_reached = true
      row = columns[at].occupant
      var nearest: Size = size, rise = i128.max_value()
      for i, edit column in columns[..size] {
        if column.is_reached { continue }
        offer = costs[row * size + i] - prices[row] - column.price
        if offer < column.offer { (column.offer, column.before) = (offer, at) }
        if column.offer < rise { (nearest, rise) = (i, column.offer) }
      }

      for edit column in columns {
        if column.is_reached {
          prices[column.occupant] += rise
          column.price -= rise
        } else {
          column.offer -= rise
        }
      }

      at = nearest
    }

    while at != size {
      columns[at].occupant = columns[columns[at].before].occupant
      at = columns[at].before
    }
  }

  var seats = List<Size>.filled(rows, 0)
  for i, column in columns[..size] {
    if column.occupant != rows { seats[column.occupant] = i }
  }

  seats
}
