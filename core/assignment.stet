// Gives each row of a table of costs a column of its own, for the least total cost.
//
// `graph.min_cost_assignment` finds one cheapest way, and doesn't say which. Settling ties by a
// rule takes the prices that a search works out as it goes, and that function doesn't return them.

import bitset { BitSet }
import random

// `cells` has one row after another.
pub data Costs { rows: Size, columns: Size, cells: List<u32> }
  where rows <= columns, cells.size == rows * columns

fn Costs.row(self, row: Size) -> [u32] { @cells[row * @columns..(row + 1) * @columns] }

pub fn least_total(costs: Costs) -> Int {
  var total = 0
  for row, column in solve(costs).columns { total += costs.row(row)[column] }
  total
}

// For each row, its column. Of the ways that cost the least, this one gives the first row the
// lowest column that any does, then does the same for the second row, and so on.
pub fn lowest_of_cheapest(costs: Costs) -> List<Size> {
  solution = solve(costs)
  var ties = Ties {
    choices: List.filled_by(costs.rows + 1, row => solution.choices(costs, row)),
    columns: solution.columns,
    holders: solution.holders,
    unsettled: BitSet().complement(costs.columns),
  }

  for row in 0..costs.rows { ties.settle(row) }
  ties.columns
}

// A cheapest way, with prices that show it. No cost is less than its row's price plus its column's,
// and a column's price is at most 0. So a way is among the cheapest just if each of its costs
// equals that sum, and each column that it leaves free has a price of 0.
data Solution {
  columns: List<Size>,  // For each row, its column.
  holders: List<Size>,  // For each column, its row, or the number of rows if it's free.
  row_prices: List<Int>,
  column_prices: List<Int>,
}

fn solve(costs: Costs) -> Solution {
  var solution = Solution {
    columns: List.filled(costs.rows, 0),
    holders: List.filled(costs.columns, costs.rows),
    row_prices: List.filled(costs.rows, 0),
    column_prices: List.filled(costs.columns, 0),
  }

  // Any order gives the least total. In a sorted table, though, each row tends to disturb all those
  // before it, which took 25 times as long for 2,000 rows.
  var rows = List<Size>.filled_by(costs.rows, row => row), rng = random.new(0)
  rng.shuffle(edit rows)
  for row in rows { solution.add_row(costs, row) }
  solution
}

// Seats one more row, by the cheapest chain of moves that ends in a free column. It finds that by
// Dijkstra's search.
fn Solution.add_row(edit self, costs: Costs, new_row: Size) {
  // For each column, the least that a chain to it is known to add, and the row that would move in.
  var extras = List.filled(costs.columns, Int.max_value())
  var movers = List<Size>.filled(costs.columns, new_row)
  var open = List<Size>.filled_by(costs.columns, column => column), passed = List<Size>()
  var row = new_row, last: Size = 0, extra = 0
  while row < costs.rows {
    decreases open.size

    (cells, start) = (costs.row(row), extra - @row_prices[row])
    var nearest = 0, least = Int.max_value()
    for at, column in open {
      by_row = start + cells[column] - @column_prices[column]
      if by_row < extras[column] { (extras[column], movers[column]) = (by_row, row) }

      // A free column wins a tie, since it ends the search.
      rank = 2 * extras[column] + Int(@holders[column] < costs.rows)
      if rank < least { (nearest, least) = (at, rank) }
    }

    last = open.swap_remove(nearest)
    passed.push(last)
    (row, extra) = (@holders[last], extras[last])
  }

  @row_prices[new_row] += extra
  for column in passed[..passed.size - 1] {
    @row_prices[@holders[column]] += extra - extras[column]
    @column_prices[column] -= extra - extras[column]
  }

  // The chain's columns were passed in order, so this meets them from its end.
  for column in reverse passed {
    if column == last {
      @holders[column] = movers[column]
      last = replace(edit @columns[movers[column]], column)
      if movers[column] == new_row { break }
    }
  }
}

// The columns that the prices allow a row. For the row after the last, those that may be left free.
fn Solution.choices(self, costs: Costs, row: Size) -> BitSet {
  var allowed = BitSet()
  for column, price in @column_prices {
    is_allowed = if row < costs.rows {
      costs.row(row)[column] == @row_prices[row] + price
    } else {
      price == 0
    }

    if is_allowed { allowed.add(column) }
  }

  allowed
}

// Moves rows among their `choices`, which never changes the total.
data Ties {
  choices: List<BitSet>,
  columns: List<Size>,
  holders: List<Size>,
  unsettled: BitSet,  // The columns whose holders may still move.
}

// What's left to try, in looking for a chain of moves that ends in the column `vacant`.
data Search { vacant: Size, untried: BitSet, asked: BitSet = BitSet() }

// Moves a row to the lowest column that the later rows can make room in, and keeps it there.
fn Ties.settle(edit self, row: Size) {
  var search = Search { vacant: @columns[row], untried: @unsettled }
  var wanted = copy @choices[row]
  wanted.retain_all(@unsettled)
  for column in wanted.iter() {
    if column == search.vacant or (search.untried.remove(column) and @vacate(column, edit search)) {
      @seat(row, column)
      break
    }
  }

  @unsettled.remove(@columns[row])
}

// Moves a column's holder to another of its choices, if there's a way. If not, nothing moves.
fn Ties.vacate(edit self, column: Size, edit search: Search) -> Bool {
  holder = @holders[column]
  if not search.asked.add(holder) { return false }  // All of the free columns have one holder.
  if @choices[holder].has(search.vacant) {
    @seat(holder, search.vacant)
    return true
  }

  var others = copy @choices[holder]
  others.retain_all(search.untried)
  search.untried.remove_all(others)
  for other in others.iter() {
    // allow(may-not-terminate): each call asks a holder that wasn't asked before.
    if @vacate(other, edit search) {
      @seat(holder, other)
      return true
    }
  }

  false
}

fn Ties.seat(edit self, row: Size, column: Size) {
  @holders[column] = row
  if row < @columns.size { @columns[row] = column }
}
