// Seats rows in columns, and moves them about among their choices. A row or a column stands for any
// number of equal ones, so each may be split among several of the other.

// Some of the 64 columns from `64 * at`.
data Word { at: Size, bits: u64 }

// The columns that a row may sit in. If it `takes_any`, so may it in any that can be left free.
pub type Choices { words: List<Word> = [], pub takes_any: Bool = false }

pub fn Choices.new() -> Choices { Choices {} }

pub fn Choices.add(edit self, column: Size) {
  if edit @words.last() is some(word) and word.at == column / 64 {
    word.bits |= bit(column)
  } else {
    @words.push(Word { at: column / 64, bits: bit(column) })
  }
}

fn bit(column: Size) -> u64 { u64(1) << (column % 64) }

fn lowest_column(at: Size, bits: u64) -> Size { 64 * at + bits.trailing_zeros() }

// There's one more row after the real ones, which holds the seats that are free.
pub type Seating {
  waiting: List<Size>,                      // For each row, how many of it have no seat.
  seats: List<Map<Size, Size>>,             // For each row, how many it has in each column.
  pub readonly occupants: List<Set<Size>>,  // For each column, the rows that have any.
}

pub fn Seating.new(rows: [Size], columns: [Size]) -> Seating {
  var seating = Seating {
    waiting: rows,
    seats: List.filled(rows.size + 1, Map()),
    occupants: List.filled(columns.size, Set()),
  }

  seating.seats[rows.size].reserve(columns.size)
  for column, count in columns { seating.add(rows.size, column, count) }
  seating
}

pub fn Seating.waiting_rows(self) -> List<Size> {
  List<Size>.filled_by(@waiting.size, row => row).filter(row => @waiting[row] > 0)
}

pub fn Seating.has_room(self, column: Size) -> Bool { @occupants[column].has(@free_row()) }

// Seats as many of a row as there's room for in one column.
pub fn Seating.seat(edit self, row: Size, column: Size) {
  count = min(@waiting[row], @seats[@free_row()].get(column) else 0)
  if count == 0 { return }

  @add(@free_row(), column, -count)
  @add(row, column, count)
  @waiting[row] -= count
}

// Seats as many rows as can be, by moving others among their choices. The last of `choices` has the
// columns that can be left free.
pub fn Seating.seat_all(edit self, choices: [Choices]) {
  var search = Search.new(self)
  search.aim_at(@seats[@free_row()])
  for row in @waiting_rows() {
    while @waiting[row] > 0 {
      search.start(row, 0)
      end = search.try_choices(row, choices) else search.go_on(self, choices) else break
      @waiting[row] -= @move_along(edit search, end, @free_row(), @waiting[row])
    }
  }
}

// Moves each row in turn to the lowest columns that the later rows can make room in. Returns the
// column of each one that the rows stand for.
pub fn Seating.settle(take self, choices: [Choices]) -> List<Size> {
  var seating = self, search = Search.new(seating), columns = List<Size>()
  for row in 0..seating.free_row() {
    search.aim_at(seating.seats[row])
    for at, wanted in search.open_among(row, choices) {
      var bits = wanted
      while bits != 0 and not seating.seats[row].is_empty() {
        column = lowest_column(at, bits)
        bits &= bits - 1
        columns.grow_by(seating.settle_in(row, column, choices, edit search), column)
      }
    }
  }

  columns
}

// Moves as many of a row as can be to one column, and takes those seats away for good.
fn Seating.settle_in(
  edit self,
  row: Size,
  column: Size,
  choices: [Choices],
  edit search: Search,
) -> Size {
  var total = 0
  loop {
    if @seats[row].get(column) is some(held) {
      count = held
      total += count
      @add(row, column, -count)
      search.drop_goal(column)
    }

    if @occupants[column].is_empty() { search.close(column) }
    if @seats[row].is_empty() or @occupants[column].is_empty() { return total }

    zone = search.zones[@seats[row].key_at(0)]
    if search.zones[column] != zone { return total }

    search.start(row, zone)
    _ = search.try_columns(row, [Word { at: column / 64, bits: bit(column) }])
    end = search.go_on(self, choices) else return total
    _ = @move_along(edit search, end, row, Int.max_value())
  }
}

// Moves up to `most` along the chain that was found, whose last seats are taken from `giver`.
fn Seating.move_along(edit self, edit search: Search, end: Size, giver: Size, most: Int) -> Size {
  // Each of these is a column, the row that leaves it and the row that moves in.
  var links = [(end, giver, search.movers[end])].list(), row = search.movers[end]
  while row != search.first_row {
    column = search.origins[row]
    links.push((column, row, search.movers[column]))
    row = search.movers[column]
  }

  var count = most
  for (column, leaver, _) in links { count = min(count, @seats[leaver][column]) }
  for (column, leaver, mover) in links {
    @add(leaver, column, -count)
    @add(mover, column, count)
  }

  if not @seats[giver].has(end) { search.drop_goal(end) }
  count
}

fn Seating.add(edit self, row: Size, column: Size, count: Int) {
  total = (@seats[row].get(column) else 0) + count
  if total == 0 {
    @seats[row].swap_remove(column)
    @occupants[column].swap_remove(row)
  } else {
    @seats[row][column] = total
    @occupants[column].add(row)
  }
}

fn Seating.free_row(self) -> Size { @waiting.size }

// Looks for a chain of moves, in which each row takes a seat from the next, that ends in a goal.
// Sets of columns have a bit for each, so a row with thousands of choices is quick to try.
type Search {
  open: List<u64>,  // The columns that still have seats.
  goals: List<u64>,

  // A search that fails has found columns that no chain leads out of, whatever moves later. They
  // get a zone of their own, so that a search for a goal that's outside can pass them by.
  zones: List<Size>,
  zone: Size = 0,

  number: Size = 0,  // This counts the searches.
  first_row: Size = 0,
  untried: List<u64> = [],
  reached: List<Size> = [],
  has_tried_any: Bool = false,
  asked_in: List<Size>,  // For each row, the last search that asked it to move.
  origins: List<Size>,   // For each row that was asked, the column that it would leave.
  movers: List<Size>,    // For each column that was reached, the row that would move in.
}

fn Search.new(seating: Seating) -> Search {
  (rows, columns) = (seating.seats.size, seating.occupants.size)
  Search {
    open: List.filled(columns.ceil_div(64), u64.max_value()),
    goals: List.filled(columns.ceil_div(64), 0),
    zones: List.filled(columns, 0),
    asked_in: List.filled(rows, 0),
    origins: List.filled(rows, 0),
    movers: List.filled(columns, 0),
  }
}

fn Search.aim_at(edit self, seats: Map<Size, Size>) {
  for column, _ in seats { @goals[column / 64] |= bit(column) }
}

fn Search.drop_goal(edit self, column: Size) { @goals[column / 64] &= ~bit(column) }

fn Search.close(edit self, column: Size) { @open[column / 64] &= ~bit(column) }

fn Search.open_among(self, row: Size, choices: [Choices]) -> List<u64> {
  var wanted = List.filled(@open.size, u64(0))
  for word in choices[row].words { wanted[word.at] |= word.bits & @open[word.at] }
  if choices[row].takes_any {
    for word in choices[choices.size - 1].words { wanted[word.at] |= word.bits & @open[word.at] }
  }

  wanted
}

fn Search.start(edit self, row: Size, zone: Size) {
  @number += 1
  (@first_row, @zone, @has_tried_any) = (row, zone, false)
  @asked_in[row] = @number
  @reached.clear()
  @untried.clear()
  @untried.extend(@open)
}

// Asks the occupants of each column that's reached to move, until one can move to a goal.
fn Search.go_on(edit self, seating: Seating, choices: [Choices]) -> Size? {
  var next = 0
  while next < @reached.size {
    column = @reached[next]
    next += 1
    for row in seating.occupants[column] {
      if replace(edit @asked_in[row], @number) != @number {
        @origins[row] = column
        if @try_choices(row, choices) is some(end) { return end }
      }
    }
  }

  for column in @reached { @zones[column] = @number }
  none
}

fn Search.try_choices(edit self, row: Size, choices: [Choices]) -> Size? {
  if @try_columns(row, choices[row].words) is some(end) { return end }
  if not choices[row].takes_any or replace(edit @has_tried_any, true) { return none }
  @try_columns(row, choices[choices.size - 1].words)
}

// Returns a goal that's among these columns. If there's none, each is reached.
fn Search.try_columns(edit self, row: Size, words: [Word]) -> Size? {
  for word in words {
    if word.bits & @goals[word.at] != 0 {
      end = lowest_column(word.at, word.bits & @goals[word.at])
      @movers[end] = row
      return end
    }
  }

  for word in words {
    var bits = word.bits & @untried[word.at]
    @untried[word.at] &= ~bits
    while bits != 0 {
      column = lowest_column(word.at, bits)
      bits &= bits - 1
      if @zones[column] == @zone {
        @movers[column] = row
        @reached.push(column)
      }
    }
  }

  none
}
