test "a margin includes both of its ends" {
  for reported in 7..=13 {
    expect matches(:integer(10), :integer(reported), :within(2)) == (reported is 8..=12)
  }
}

test "an exact match is a margin of nothing" (a: i8, b: i8) {
  expect matches(:integer(a), :integer(b), :exact) == (a == b)
  expect matches(:integer(a), :integer(b), :within(0)) == (a == b)
}

test "the widest gaps don't overflow" {
  widest: Tolerance = :within(u64.max_value())
  expect matches(:integer(Int.min_value()), :integer(Int.max_value()), widest)
  expect not matches(:integer(i128.min_value()), :integer(i128.max_value()), widest)
  expect not matches(:integer(i128.max_value()), :integer(i128.min_value()), widest)
}

test "different texts match only if both are accepted spellings" {
  tolerance: Tolerance = :spellings(["on", "ON"])
  expect matches(:text("on"), :text("ON"), tolerance)
  expect matches(:text("off"), :text("off"), tolerance)
  expect not matches(:text("on"), :text("On"), tolerance)
  expect not matches(:text("off"), :text("on"), tolerance)
}

test "no tolerance lets an absent value match an empty one" {
  tolerance = each(Tolerance.exact, :within(5), :spellings(["", "absent"]))
  empty = each(Value.text(""), :integer(0), :flag(false), :group(:list, Map()))
  expect not matches(:absent, empty, tolerance)
  expect not matches(empty, :absent, tolerance)
}
