// Checks how many drifts a Map's lookalikes give, against trying every pairing. The Maps are
// generated, and may be inside one another.

import tolerance { compare }
import /tests/racks { Load, Rack, one_bank, rack, reversed }

// Tries every way to pair one bank's loads.
fn fewest_drifts(a: [Load], b: [Load]) -> Int {
  if a.size > b.size { return fewest_drifts(b, a) }
  first = a.first() else return b.size

  var counts = List<Int>()
  for i, other in b {
    differences = [(first.watts - other.watts).abs() > 1, first.volts != other.volts]
    counts.push(differences.count(differs => differs) + fewest_drifts(a[1..], b[..i] + b[i + 1..]))
  }

  counts.min() else panic("b is at least as long as a")
}

type Entries = List<(Bool, Load)> where it.size <= 5

fn loads_in(bank: Bool, entries: Entries) -> List<Load> {
  entries.filter(entry => entry.0 == bank).map(entry => entry.1)
}

test "the report is as short as any pairing gives, and no shorter" (a: Entries, b: Entries) {
  fewest = [true, false].sum(bank => fewest_drifts(loads_in(bank, a), loads_in(bank, b)))
  (baseline, reported) = (rack<Load>(a), rack<Load>(b, first_serial: 100))
  expect compare(baseline, reported).size == fewest
  expect compare(baseline, reversed(reported)).size == fewest
  expect compare(baseline, reversed(baseline)).is_empty()
}

type Few<T> = List<T> where it.size <= 3

// The same, for banks of racks. Each side's extra entries are a drift apiece.
fn fewest_rack_drifts(a: [Few<Load>], b: [Few<Load>]) -> Int {
  if a.size > b.size { return fewest_rack_drifts(b, a) }
  first = a.first() else return b.size

  var counts = List<Int>()
  for i, other in b {
    counts.push(fewest_drifts(first, other) + fewest_rack_drifts(a[1..], b[..i] + b[i + 1..]))
  }

  counts.min() else panic("b is at least as long as a")
}

fn racks(loads: [Few<Load>]) -> Rack<Rack<Load>> {
  one_bank(loads.map(inner => one_bank<Load>(inner)))
}

test "so is that of Maps inside one another" (a: Few<Few<Load>>, b: Few<Few<Load>>) {
  expect compare(racks(a), racks(b)).size == fewest_rack_drifts(a, b)
}
