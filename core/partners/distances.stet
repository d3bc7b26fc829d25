// Counts the drifts between two values in a catalog, once the lookalikes inside them are paired.
// It visits each pair of values once, as anything more would double the work at each level.

import graph
import ../matching { matches }
import ./assignment { Sides }
import ./catalog { Bag, Catalog, Group, Id, Item, items_of }
import ./index { Index }

pub fn drifts(catalog: Catalog, a: Id, b: Id) -> Int {
  if a == b { return 0 }

  // allow(may-not-terminate): each call that leads back here goes a level down one of the values.
  match (catalog.nodes[a], catalog.nodes[b]) {
    (:single(x), :single(y)) => Int(not matches(x.value, y.value, x.tolerance))
    (:group(x), :group(y)) if x.trail == y.trail => group_drifts(catalog, x, y)
    (:bag(x), :bag(y)) => bag_drifts(catalog, x, y)
    (:bag(x), _) => drifts_from_nearest(catalog, x, b)
    (_, :bag(y)) => drifts_from_nearest(catalog, y, a)
    else => 1
  }
}

// Each entry is a drift, unless the other side has something on its trail.
fn group_drifts(catalog: Catalog, a: Group, b: Group) -> Int {
  var total = a.size + b.size, next = 0
  for x in a.slots {
    while next < b.slots.size and b.slots[next].trail < x.trail { next += 1 }
    if b.slots.get(next) is some(y) and y.trail == x.trail {
      total += drifts(catalog, x.id, y.id) - x.size - y.size
    }
  }

  total
}

fn drifts_from_nearest(catalog: Catalog, bag: Bag, id: Id) -> Int {
  var least = Int.max_value()
  for item in bag.items { least = min(least, drifts(catalog, item.id, id)) }
  least + bag.size - 1
}

fn bag_drifts(catalog: Catalog, a: Bag, b: Bag) -> Int {
  (few, many) = if a.size <= b.size { (a, b) } else { (b, a) }
  if few.is_ranked and many.is_ranked {
    return many.size - most_matches(catalog, few.items, many.items)
  }

  if many.size <= small_bag {
    return small_bag_drifts(catalog, few, many) + many.size - few.size
  }

  var others = Index.new(many.items.map(item => item.id))
  paired = assignment.fewest_drifts(
    sides_of(few.items, many.items),
    row => others.drifts_from(catalog, few.items[row].id),
  )

  paired + many.size - few.size
}

// Up to this size, weighing every pair is quicker than finding which ones matter.
const small_bag = 16

fn small_bag_drifts(catalog: Catalog, few: Bag, many: Bag) -> Int {
  var cells = List<u32>()
  cells.reserve(few.size * many.size)
  for x in few.items {
    for y in many.items { cells.grow_by(y.count, u32(drifts(catalog, x.id, y.id))) }
    for _ in 0..(x.count - 1) * many.size { cells.push(cells[cells.size - many.size]) }
  }

  var total = 0
  for row, column in graph.min_cost_assignment(few.size, many.size, cells) {
    total += cells[row * many.size + (column else panic("there are enough columns"))]
  }

  total
}

// If the lowest items of two ranked bags match, nothing is lost by pairing them. If they don't, the
// lower one matches nothing that's left.
fn most_matches(catalog: Catalog, a: [Item], b: [Item]) -> Int {
  var total = 0, next = 0, taken = 0
  for x in a {
    var left = x.count
    while left > 0 and b.get(next) is some(y) {
      if drifts(catalog, x.id, y.id) == 0 {
        count = min(left, y.count - taken)
        total += count
        left -= count
        taken += count
        if taken < y.count { continue }
      } else if catalog.is_lower(x.id, y.id) {
        break
      }

      (next, taken) = (next + 1, 0)
    }
  }

  total
}

// For each of `few`, the position of its partner in `many`. Both are sorted from low to high.
pub fn search_for_partners(catalog: Catalog, few: [Id], many: [Id]) -> List<Size> {
  (rows, columns) = (items_of(few), items_of(many))
  var others = Index.new(columns.map(column => column.id))
  assignment.lowest_of_best(
    sides_of(rows, columns),
    row => others.drifts_from(catalog, rows[row].id),
  )
}

fn sides_of(rows: [Item], columns: [Item]) -> Sides {
  ids = Set.of(columns.map(column => column.id))
  Sides {
    rows: rows.map(row => row.count),
    columns: columns.map(column => column.count),
    twins: rows.map(row => ids.position(row.id)),
  }
}
