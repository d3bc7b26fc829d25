import graph
import random { Rng }

// The two sides, with the drifts between each row and each column.
data Problem { sides: Sides, drifts: List<List<u32>> }

fn draw_counts(edit rng: Rng, total: Int, most: Int) -> List<Size> {
  var counts = List<Size>()
  while counts.sum() < total { counts.push(rng.between(1, min(most, total - counts.sum()))) }
  counts
}

// There are few different costs, so that ties are common. Often most of them are the highest.
fn draw_problem(edit rng: Rng, most_columns: Int) -> Problem {
  (total, most) = (rng.below(most_columns + 1), 1 + rng.below(2) * rng.below(5))
  columns = draw_counts(edit rng, total, most)
  rows = draw_counts(edit rng, if rng.below(2) == 0 { total } else { rng.below(total + 1) }, most)

  var untaken = List<Size>.filled_by(columns.size, column => column)
  rng.shuffle(edit untaken)
  twin_odds = rng.float()
  twins = rows.map(_ => if rng.chance(twin_odds) { untaken.pop() } else { none })

  (limit, far_odds) = (1 + rng.below(1 << rng.below(6)), rng.float())
  drifts = twins.map(
    twin => List.filled_by(
      columns.size,
      column => u32(
        if twin == column { 0 } else if rng.chance(far_odds) { limit } else { rng.below(limit) }
      ),
    )
  )

  Problem { sides: Sides { rows, columns, twins }, drifts }
}

fn Problem.lowest(self) -> List<Size> { lowest_of_best(@sides, row => @drifts[row]) }

fn Problem.fewest(self) -> Int { fewest_drifts(@sides, row => @drifts[row]) }

// The same with each repeat written out, and with a cost of 1 for a change.
data Cells { rows: Size, columns: Size, cells: List<u32> }

const per_drift = 1000

fn one_by_one(counts: [Size]) -> List<Size> {
  List.filled_by(counts.size, i => List<Size>.filled(counts[i], i)).join([])
}

fn Problem.cells(self) -> Cells {
  (rows, columns) = (one_by_one(@sides.rows), one_by_one(@sides.columns))
  cells = rows.flat_map(
    row => columns.map(
      column => @drifts[row][column] * per_drift + u32(Int(@sides.twins[row] != column))
    )
  )
  Cells { rows: rows.size, columns: columns.size, cells }
}

// Tries every way to seat the rows after those that have `taken`. Returns the least of each way's
// total and columns, so a tie goes to the lowest columns.
fn best_way(costs: Cells, taken: List<Size>) -> (Int, List<Size>) {
  if taken.size == costs.rows { return (total_of(costs, taken), taken) }

  var ways = List<(Int, List<Size>)>()
  for column in 0..costs.columns {
    if not taken.has(column) { ways.push(best_way(costs, taken + [column])) }
  }

  ways.min() else panic("there are enough columns")
}

fn total_of(costs: Cells, columns: [Size]) -> Int {
  List.filled_by(costs.rows, row => Int(costs.cells[row * costs.columns + columns[row]])).sum()
}

test "a small table gets the way that trying them all finds" (seed: u64) {
  var rng = random.new(seed)
  for _ in 0..20 {
    problem = draw_problem(edit rng, 6)
    (total, columns) = best_way(problem.cells(), [])
    expect (problem.fewest(), problem.lowest()) == (total / per_drift, columns)
  }
}

fn total_by_library(costs: Cells) -> Int {
  found = graph.min_cost_assignment(costs.rows, costs.columns, costs.cells)
  total_of(costs, found.map(column => Size(column else panic("each row gets a column"))))
}

test "in a larger table, no row could have had a lower column for the same total" (seed: u64) {
  var rng = random.new(seed)
  problem = draw_problem(edit rng, 150)
  (costs, columns) = (problem.cells(), problem.lowest())
  least = total_by_library(costs)
  expect problem.fewest() == least / per_drift and total_of(costs, columns) == least
  expect Set.of(columns).size == costs.rows
  if costs.rows == 0 { return }

  // This holds the earlier rows where they are, and has one row take any lower column.
  moved = rng.below(costs.rows)
  var barred = copy costs
  for row in 0..=moved {
    for column in 0..costs.columns {
      is_allowed = if row < moved { column == columns[row] } else { column < columns[row] }
      if not is_allowed { barred.cells[row * costs.columns + column] = 100_000_000 }
    }
  }

  expect total_by_library(barred) > least
}

test "the largest costs don't overflow" {
  top = u32.max_value()
  problem = Problem {
    sides: Sides { rows: [1, 1], columns: [1, 1], twins: [none, none] },
    drifts: [[top, top], [top - 1, top]],
  }

  expect problem.lowest() == [1, 0] and problem.fewest() == 2 * Int(top) - 1
}

test "a row that can stay with its twin is never compared with the other columns" {
  sides = Sides { rows: [1, 3, 1], columns: [1, 3, 1], twins: [0, 1, none] }
  expect lowest_of_best(sides, row => if row == 2 {
    [9, 9, 1]
  } else {
    panic("{row} was compared")
  }) == [0, 1, 2, 3, 4]
}
