fn exact(value: Value) -> Part { Part { value, tolerance: :exact } }

fn order_of(values: [Value]) -> List<Int> {
  parts = values.map(value => exact(value))
  var borrowed = List<read Part>()
  for part in parts { borrowed.push(part) }
  low_to_high(borrowed)
}

// Equal values stay in order, so `b` comes first only if it's lower.
fn is_lower(a: Value, b: Value) -> Bool { order_of([b, a]) == [1, 0] }

fn expect_rising(values: [Value]) {
  for i, a in values {
    for j, b in values { expect is_lower(a, b) == (i < j) }
  }
}

fn group(shape: Shape, entries: [(Step, Value)]) -> Value {
  :group(shape, Map.of(entries, ((step, value)) => (step, exact(value))))
}

fn list(items: [Value]) -> Value {
  group(:list, List.filled_by(items.size, i => (Step.index(i), items[i])))
}

fn numbers(items: [Int]) -> Value { list(items.map(n => Value.integer(n))) }

fn set(members: [Int]) -> Value {
  group(:set, members.map(n => (Step.key("{n}"), Value.integer(n))))
}

fn map(entries: [(Text, Int)]) -> Value {
  group(:map, entries.map(((key, n)) => (Step.key(key), Value.integer(n))))
}

expect order_of([:integer(30), :integer(5), :integer(30), :integer(-1)]) == [3, 1, 0, 2]

test "numbers and times sort by size" (
  a: i128,
  b: i128,
  units: (Int, Int),
  spans: (Duration, Duration),
  times: (Moment, Moment),
) {
  expect is_lower(:integer(a), :integer(b)) == (a < b)
  expect is_lower(:decimal(units.0, 2), :decimal(units.1, 2)) == (units.0 < units.1)
  expect is_lower(:duration(spans.0), :duration(spans.1)) == (spans.0 < spans.1)
  expect is_lower(:moment(times.0), :moment(times.1)) == (times.0 < times.1)
}

test "that's so on both sides of each length in bytes" {
  var edges = [i128.min_value(), i128.max_value()].list()
  for bit in 0..127 by 4 {
    for near in -1..=1 { edges += [(i128(1) << bit) + near, -(i128(1) << bit) + near] }
  }

  expect_rising(Set.of(edges).keys().sorted().map(n => Value.integer(n)))
}

test "floats sort by size, with NaN last, and both zeros as one" {
  rising = [-F64.infinity(), -10.0, -0.5, 0.0, 0.25, 9.0, 10.0, F64.infinity(), F64.nan()]
  expect_rising(rising.map(x => Value.float(x)))
  expect_rising(rising.map(x => Value.float32(F32(x))))
  expect not is_lower(:float(F64.from_bits(1 << 63)), :float(0.0))
}

test "texts sort byte by byte, and don't run into what follows them" (
  a: (Text, Text),
  b: (Text, Text),
) {
  expect is_lower(list([:text(a.0), :text(a.1)]), list([:text(b.0), :text(b.1)])) == (a < b)
  expect_rising([list([:text(a.0), :text(a.1)]), list([:text(a.0 + "\u{0}"), :text("")])])
}

test "lists sort item by item" (a: (List<Int>, List<Int>), b: (List<Int>, List<Int>)) {
  expect is_lower(list([numbers(a.0), numbers(a.1)]), list([numbers(b.0), numbers(b.1)])) == (a < b)
}

test "what's absent sorts first, and false before true" {
  expect_rising([:absent, :holds_absent(1), :holds_absent(2), :flag(false), :flag(true)])
  expect_rising([:absent, :integer(i128.min_value())])
}

test "cases sort by their names, and then by what they hold" {
  fixed = [9, 10].map(n => group(:case("fixed"), [(:case_field("fixed", "0"), :integer(n))]))
  expect_rising([group(:case("auto"), [])] + fixed + [group(:case("off"), [])])
}

test "a Set or a Map sorts as if its entries came from low to high" {
  expect_rising([set([]), set([9]), set([12, 9]), set([10]), set([11, 10]), set([10, 12])])
  expect_rising([map([("b", 1), ("a", 9)]), map([("a", 9), ("b", 2)]), map([("b", 0)])])
  expect_rising([map([("a", 3), ("a #2", 1)]), map([("a", 2), ("a #2", 2)])])
}

test "its own order decides only between values that are otherwise the same" {
  expect_rising([
    list([set([1, 2]), :integer(0)]),
    list([set([2, 1]), :integer(0)]),
    list([set([1, 2]), :integer(1)]),
  ])
}
