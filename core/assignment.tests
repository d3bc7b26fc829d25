import graph
import random { Rng }

// There are few different costs, so that ties are common.
fn draw_costs(edit rng: Rng, most_columns: Int) -> Costs {
  columns = rng.below(most_columns + 1)
  rows = if rng.below(2) == 0 { columns } else { rng.below(columns + 1) }
  limit = 1 + rng.below(1 << rng.below(6))
  Costs { rows, columns, cells: List.filled_by(rows * columns, _ => u32(rng.below(limit))) }
}

// Tries every way to seat the rows after those that have `taken`. Returns the least of each way's
// total and columns, so a tie goes to the lowest columns.
fn best_way(costs: Costs, taken: List<Size>) -> (Int, List<Size>) {
  if taken.size == costs.rows { return (total_of(costs, taken), taken) }

  var ways = List<(Int, List<Size>)>()
  for column in 0..costs.columns {
    if not taken.has(column) { ways.push(best_way(costs, taken + [column])) }
  }

  ways.min() else panic("there are enough columns")
}

fn total_of(costs: Costs, columns: [Size]) -> Int {
  List.filled_by(costs.rows, row => Int(costs.cells[row * costs.columns + columns[row]])).sum()
}

test "a small table gets the way that trying them all finds" (seed: u64) {
  var rng = random.new(seed)
  for _ in 0..20 {
    costs = draw_costs(edit rng, 6)
    expect (least_total(costs), lowest_of_cheapest(costs)) == best_way(costs, [])
  }
}

fn total_by_library(costs: Costs) -> Int {
  found = graph.min_cost_assignment(costs.rows, costs.columns, costs.cells)
  total_of(costs, found.map(column => Size(column else panic("each row gets a column"))))
}

test "in a larger table, no row could have had a lower column for the same total" (seed: u64) {
  var rng = random.new(seed)
  costs = draw_costs(edit rng, 80)
  columns = lowest_of_cheapest(costs)
  least = total_by_library(costs)
  expect least_total(costs) == least and total_of(costs, columns) == least
  expect Set.of(columns).size == costs.rows
  if costs.rows == 0 { return }

  // This holds the earlier rows where they are, and has one row take any lower column.
  moved = rng.below(costs.rows)
  var barred = copy costs
  for row in 0..=moved {
    for column in 0..costs.columns {
      is_allowed = if row < moved { column == columns[row] } else { column < columns[row] }
      if not is_allowed { barred.cells[row * costs.columns + column] = 1_000_000 }
    }
  }

  expect total_by_library(barred) > least
}

test "the largest costs don't overflow" {
  top = u32.max_value()
  costs = Costs { rows: 2, columns: 2, cells: [top, top, top - 1, top] }
  expect lowest_of_cheapest(costs) == [1, 0] and least_total(costs) == 2 * Int(top) - 1
}
