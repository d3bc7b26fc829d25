// Gives each row a column of its own, for the fewest drifts and then the fewest changes. Equal rows
// are taken together, and so are equal columns. Each row starts with its equal, and is only
// compared with the other columns if it may have to move.
//
// `graph.min_cost_assignment` needs every cost, and doesn't say which cheapest way it finds.
// Settling ties by a rule takes the prices that a search works out, and it doesn't return them.

import ./seating { Choices, Seating }

// How many there are of each different row and column.
pub data Sides {
  rows: List<Size>,
  columns: List<Size>,
  twins: List<Size?>,  // For each row, the column that's equal to it. Any other is a change.
} where rows.sum() <= columns.sum(), twins.size == rows.size

// `drifts_of` gives the drifts between a row and each column. It's called at most once for a row.
pub fn fewest_drifts(sides: Sides, drifts_of: fn(Size) -> List<u32>) -> Int {
  // allow(may-not-terminate): `drifts_of` only comes back here for the values inside a row.
  solution = solve(sides, drifts_of)
  var total = 0
  for row, price in solution.row_prices { total += price * sides.rows[row] }
  for column, price in solution.column_prices { total += price * sides.columns[column] }
  total / solution.drift_cost
}

// For each row, its column, with equal ones counted one by one. Of the best ways, this one gives
// the first row the lowest column that any does, then does the same for the second row, and so on.
pub fn lowest_of_best(sides: Sides, drifts_of: fn(Size) -> List<u32>) -> List<Size> {
  solution = solve(sides, drifts_of)
  choices = solution.choices(sides)
  var next = List<Size>(), total = 0
  for count in sides.columns {
    next.push(total)
    total += count
  }

  solution.seating.settle(choices).map(column => replace(edit next[column], next[column] + 1))
}

// A cheapest way, with prices that show it. No cost is less than its row's price plus its column's,
// and a column's price is at most 0. So a way is among the cheapest just if each of its costs
// equals that sum, and each column that it leaves room in has a price of 0.
data Solution {
  seating: Seating,
  drift_cost: Int,
  costs: List<Costs?>,  // For each row, these are known once its price is above 0.
  row_prices: List<Int>,
  column_prices: List<Int>,
}

// One drift outweighs a change in every pair, so changes only settle ties.
pub fn drift_cost(pair_count: Size) -> Int {
  claim result > pair_count  // No test has every size.

  pair_count + 1
}

// What a row costs in any column but its twin. Most columns usually cost the most, and aren't
// listed.
data Costs { tiers: List<Tier>, most: Int }
data Tier { cost: Int, columns: List<u32> }

fn costs_of(drifts: [u32], drift_cost: Int) -> Costs {
  var most: u32 = 0, cheaper = List<u32>()
  for count in drifts { most = max(most, count) }
  for column, count in drifts {
    if count < most { cheaper.push(u32(column)) }
  }

  cheaper.sort_by_int(column => drifts[column])
  tiers = cheaper
    .chunks_by(column => drifts[column])
    .map(columns => Tier { cost: drifts[columns[0]] * drift_cost + 1, columns })
  Costs { tiers, most: most * drift_cost + 1 }
}

fn solve(sides: Sides, drifts_of: fn(Size) -> List<u32>) -> Solution {
  var solution = Solution {
    seating: Seating.new(sides.rows, sides.columns),
    drift_cost: drift_cost(sides.rows.sum()),
    costs: List.filled(sides.rows.size, none),
    row_prices: List.filled(sides.rows.size, 0),
    column_prices: List.filled(sides.columns.size, 0),
  }

  for row, twin in sides.twins {
    if twin is some(column) { solution.seating.seat(row, column) }
  }

  loop {
    waiting = solution.seating.waiting_rows()
    if waiting.is_empty() { return solution }

    solution.reprice(sides, waiting, drifts_of)
    solution.seating.seat_all(solution.choices(sides))
  }
}

// The state of Dijkstra's search for the cheapest chain of moves that seats a row that's waiting.
data Chains {
  rows: List<Int>,  // For each row and column, the least that a known chain to it adds.
  columns: List<Int>,
  least: Int = far,  // The same for a column that has room.
  queue: Heap<(Int, Size)> = Heap(),
}

const far = Int.max_value()

// Changes the prices just enough that one more row can be seated among its choices.
fn Solution.reprice(edit self, sides: Sides, waiting: [Size], drifts_of: fn(Size) -> List<u32>) {
  var chains = Chains {
    rows: List.filled(sides.rows.size, far),
    columns: List.filled(sides.columns.size, far),
  }

  for row in waiting { @follow(row, 0, sides, drifts_of, edit chains) }
  while chains.queue.pop((a, b) => a.0 < b.0) is some((added, column)) and added < chains.least {
    for i in 0..@seating.occupants[column].size {
      @follow(@seating.occupants[column].key_at(i), added, sides, drifts_of, edit chains)
    }
  }

  for row, added in chains.rows { @row_prices[row] += max(chains.least - added, 0) }
  for column, added in chains.columns { @column_prices[column] -= max(chains.least - added, 0) }
}

// Tries moving a row, which a chain reaches by adding `added`, to each column.
fn Solution.follow(
  edit self,
  row: Size,
  added: Int,
  sides: Sides,
  drifts_of: fn(Size) -> List<u32>,
  edit chains: Chains,
) {
  if chains.rows[row] != far { return }
  chains.rows[row] = added

  if @costs[row] is none { @costs[row] = costs_of(drifts_of(row), @drift_cost) }
  costs = @costs[row] else panic("it was just set")
  start = added - @row_prices[row]

  // Some column has room, and it has no price and costs no more than this.
  chains.least = min(chains.least, start + costs.most)
  if sides.twins[row] is some(twin) { @offer(twin, start, edit chains) }
  for tier in costs.tiers {
    if start + tier.cost >= chains.least { break }
    for column in tier.columns { @offer(column, start + tier.cost, edit chains) }
  }
}

inline fn Solution.offer(self, column: Size, amount: Int, edit chains: Chains) {
  added = amount - @column_prices[column]
  if added >= chains.columns[column] { return }

  chains.columns[column] = added
  if @seating.has_room(column) {
    chains.least = min(chains.least, added)
  } else {
    chains.queue.push((added, column), (a, b) => a.0 < b.0)
  }
}

// The columns that the prices allow each row, and then those that they allow to be left free.
fn Solution.choices(self, sides: Sides) -> List<Choices> {
  var all = List<Choices>()
  for row, price in @row_prices {
    var allowed = Choices.new()
    if sides.twins[row] is some(twin) and price + @column_prices[twin] == 0 { allowed.add(twin) }
    if @costs[row] is some(costs) {
      allowed.takes_any = price == costs.most
      for tier in costs.tiers {
        if tier.cost > price { break }
        for column in tier.columns {
          if price + @column_prices[column] == tier.cost { allowed.add(column) }
        }
      }
    }

    all.push(allowed)
  }

  var free = Choices.new()
  for column, price in @column_prices {
    if price == 0 { free.add(column) }
  }

  all.push(free)
  all
}
