// Gives each row of a table of costs a column of its own, for the least total cost.
//
// `graph.min_cost_assignment` finds one cheapest way, and doesn't say which. Settling ties by a
// rule takes the prices that a search works out as it goes, and that function doesn't return them.

import bitset { BitSet }
import random

// `cells` has one row after another.
pub data Costs { rows: Size, columns: Size, cells: List<u32> }
  where rows <= columns, cells.size == rows * columns

fn Costs.row(self, row: Size) -> [u32] { @cells[row * @columns..(row + 1) * @columns] }

pub fn least_total(costs: Costs) -> Int {
  var total = 0
  for row, column in solve(costs).columns { total += costs.row(row)[column] }
  total
}

// For each row, its column. Of the ways that cost the least, this one gives the first row the
// lowest column that any does, then does the same for the second row, and so on.
pub fn lowest_of_cheapest(costs: Costs) -> List<Size> {
  solution = solve(costs)
  var ties = Ties {
    choices: List.filled_by(costs.rows + 1, row => solution.choices(costs, row)),
    columns: solution.columns,
    holders: solution.holders,
    unsettled: BitSet().complement(costs.columns),
  }

  for row in 0..costs.rows { ties.settle(row) }
  ties.columns
}

// A cheapest way, with prices that show it. No cost is less than its row's price plus its column's,
// and a column's price is at most 0. So a way is among the cheapest just if each of its costs
// equals that sum, and each column that it leaves free has a price of 0.
data Solution {
  columns: List<Size>,  // For each row, its column.
  holders: List<Size>,  // For each column, its row, or the number of rows if it's free.
  row_prices: List<Int>,
  column_prices: List<Int>,
}

fn solve(costs: Costs) -> Solution {
  var solution = Solution {
    columns: List.filled(costs.rows, 0),
    holders: List.filled(costs.columns, costs.rows),
    row_prices: List.filled(costs.rows, 0),
    column_prices: List.filled(costs.columns, 0),
  }

  // Any order gives the least total. In a sorted table, though, each row tends to disturb all those
  // before it, which took 25 times as long for 2,000 rows.
  var rows = List<Size>.filled_by(costs.rows, row => row), rng = random.new(0)
  rng.shuffle(edit rows)
  for row in rows { solution.add_row(costs, row) }
  solution
}

// The state of Dijkstra's search for the cheapest chain of moves that ends in a free column.
data Chains {
  offers: List<Int>,   // For each column, its price plus the least that a known chain to it adds.
  movers: List<Size>,  // For each column, the row that would move into it.
  extra: Int = 0,
  reached: List<Size> = [],  // The columns that have a chain which adds no more than `extra`.
  end: Size? = none,         // A free one of those.
}

// Seats one more row, by the cheapest chain of moves, and sets the prices to show it.
fn Solution.add_row(edit self, costs: Costs, new_row: Size) {
  chains = @find_chain(costs, new_row)
  @row_prices[new_row] += chains.extra
  for column in chains.reached {
    rise = chains.extra - (chains.offers[column] - @column_prices[column])
    @column_prices[column] -= rise
    if @holders[column] < costs.rows { @row_prices[@holders[column]] += rise }
  }

  var column = chains.end else panic("there are enough columns")
  for _ in chains.reached {
    mover = chains.movers[column]
    @holders[column] = mover
    column = replace(edit @columns[mover], column)
    if mover == new_row { break }
  }
}

fn Solution.find_chain(self, costs: Costs, new_row: Size) -> Chains {
  var row = new_row
  var chains = Chains {
    offers: List.filled(costs.columns, Int.max_value()),
    movers: List.filled(costs.columns, new_row),
  }

  for turn in 0..costs.columns {
    @follow(row, costs.row(row), edit chains)
    if turn == chains.reached.size { @reach_further(edit chains) }
    if chains.end is not none { break }
    row = @holders[chains.reached[turn]]
  }

  chains
}

// Tries moving `row`, whose costs are `cells`, to each column.
fn Solution.follow(self, row: Size, cells: [u32], edit chains: Chains) {
  start = chains.extra - @row_prices[row]
  for column, cell in cells {
    if start + cell < chains.offers[column] {
      chains.offers[column] = start + cell
      chains.movers[column] = row
      @reach_if_near(column, edit chains)
    }
  }
}

// Raises `extra` just enough to reach another column.
fn Solution.reach_further(self, edit chains: Chains) {
  var least = Int.max_value()
  for column, price in @column_prices {
    added = chains.offers[column] - price
    if added > chains.extra { least = min(least, added) }
  }

  chains.extra = least
  for column in 0..@holders.size { @reach_if_near(column, edit chains) }
}

fn Solution.reach_if_near(self, column: Size, edit chains: Chains) {
  if chains.offers[column] - @column_prices[column] == chains.extra {
    chains.reached.push(column)
    if @holders[column] == @columns.size { chains.end = column }
  }
}

// The columns that the prices allow a row. For the row after the last, those that may be left free.
fn Solution.choices(self, costs: Costs, row: Size) -> BitSet {
  var allowed = BitSet()
  for column, price in @column_prices {
    is_allowed = if row < costs.rows {
      costs.row(row)[column] == @row_prices[row] + price
    } else {
      price == 0
    }

    if is_allowed { allowed.add(column) }
  }

  allowed
}

// Moves rows among their `choices`, which never changes the total.
data Ties {
  choices: List<BitSet>,
  columns: List<Size>,
  holders: List<Size>,
  unsettled: BitSet,  // The columns whose holders may still move.
}

// What's left to try, in looking for a chain of moves that ends in the column `vacant`.
data Search { vacant: Size, untried: BitSet, asked: BitSet = BitSet() }

// Moves a row to the lowest column that the later rows can make room in, and keeps it there.
fn Ties.settle(edit self, row: Size) {
  var search = Search { vacant: @columns[row], untried: @unsettled }
  var wanted = copy @choices[row]
  wanted.retain_all(@unsettled)
  for column in wanted.iter() {
    if column == search.vacant or (search.untried.remove(column) and @vacate(column, edit search)) {
      @seat(row, column)
      break
    }
  }

  @unsettled.remove(@columns[row])
}

// Moves a column's holder to another of its choices, if there's a way. If not, nothing moves.
fn Ties.vacate(edit self, column: Size, edit search: Search) -> Bool {
  holder = @holders[column]
  if not search.asked.add(holder) { return false }  // All of the free columns have one holder.
  if @choices[holder].has(search.vacant) {
    @seat(holder, search.vacant)
    return true
  }

  var others = copy @choices[holder]
  others.retain_all(search.untried)
  search.untried.remove_all(others)
  for other in others.iter() {
    // allow(may-not-terminate): each call asks a holder that wasn't asked before.
    if @vacate(other, edit search) {
      @seat(holder, other)
      return true
    }
  }

  false
}

fn Ties.seat(edit self, row: Size, column: Size) {
  @holders[column] = row
  if row < @columns.size { @columns[row] = column }
}
