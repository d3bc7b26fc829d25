// Which lookalikes are paired, how ties are settled and how they're numbered. Most of these use
// Maps whose keys differ only in a skipped field.

import random
import tolerance { Settings, Step, Value, compare }
import ./helpers { lines }
import ./racks { Load, Rack, Slot, one_bank, reversed }

test "equal records don't drift, in whatever order their entries came" {
  baseline = one_bank<Int>([1, 2])
  expect baseline == reversed(baseline) and compare(baseline, reversed(baseline)).is_empty()
}

test "entries are paired so that all are within their margins, if they can be" {
  // Pairing the two that are equal would leave 0 and 2.
  baseline = one_bank([Load { watts: 1 }, Load { watts: 0 }])
  expect compare(baseline, one_bank([Load { watts: 1 }, Load { watts: 2 }])).is_empty()

  // Sorting each side would pair different volts.
  (low, high) = (Load { watts: 0, volts: 0 }, Load { watts: 1, volts: 3 })
  reported = one_bank([Load { ..high, watts: 0 }, Load { ..low, watts: 1 }])
  expect compare(one_bank([low, high]), reported).is_empty()
}

test "only the entry that changed is reported, by its number in the baseline" {
  expect lines(one_bank<Int>([1, 2, 3]), one_bank<Int>([3, 1, 9]))
    == ["loads[\{bank: true} #2]: baseline 2, reported 9 (exact)"]
  expect lines(one_bank<Int>([1, 2]), one_bank<Int>([2]))
    == ["loads[\{bank: true}]: baseline 1, reported missing (exact)"]
  expect lines(one_bank<Int>([2]), one_bank<Int>([1, 2, 3])) == [
    "loads[\{bank: true} #2]: baseline missing, reported 1 (exact)",
    "loads[\{bank: true} #3]: baseline missing, reported 3 (exact)",
  ]
}

test "an entry that both sides have isn't the one that's reported as lost or gained" {
  (both, one) = (one_bank([Load { watts: 1 }, Load { watts: 2 }]), one_bank([Load { watts: 2 }]))
  expect lines(both, one)
    == ["loads[\{bank: true}]: baseline \{watts: 1, volts: 0}, reported missing (exact)"]
  expect lines(one, both)
    == ["loads[\{bank: true} #2]: baseline missing, reported \{watts: 1, volts: 0} (exact)"]
}

data Mode { word: Text }
Mode is Settings { word as :spellings(["on", "ON"]) }

test "nor is one that has a lookalike in another spelling" {
  baseline = one_bank([Mode { word: "on" }, Mode { word: "ON" }])
  expect lines(baseline, one_bank([Mode { word: "ON" }]))
    == [`loads[{bank: true}]: baseline {word: "on"}, reported missing (exact)`]
}

fn expect_told_apart<T: Settings + Copy>(pair: (T, T)) {
  baseline = one_bank<T>([pair.0, pair.1])
  expect compare(baseline, reversed(baseline)).is_empty()

  // Here both entries have changed a little too, so only the drifts can settle the pairing.
  before = one_bank<(T, Load)>([(pair.0, Load { watts: 0 }), (pair.1, Load { watts: 0 })])
  after = one_bank<(T, Load)>([(pair.1, Load { watts: 1 }), (pair.0, Load { watts: 1 })])
  expect compare(before, after).is_empty()
}

type Volts = Decimal(1)

test "two entries may swap, whichever kind of value tells them apart" (
  flags: (Bool, Bool),
  amounts: (Volts, Volts),
  ratios: (F32, F32),
  timeouts: (Duration, Duration),
  times: (Moment, Moment),
  options: (Bool???, Bool???),
) {
  expect_told_apart(flags)
  expect_told_apart(amounts)
  expect_told_apart(ratios)
  expect_told_apart(timeouts)
  expect_told_apart(times)
  expect_told_apart(options)
}

test "an entry is paired with the nearest, however far that has drifted" {
  size = each(1, 10, 100, 1000, 70_000)
  baseline = one_bank([List.filled(size + 1, 1), List.filled(size, 1)])
  expect compare(baseline, one_bank([List<Int>()])).size == size + 1
}

test "entries are paired low with low if no other way is better" {
  expect lines(one_bank<List<Int>>([[5], []]), one_bank<List<Int>>([[1]])) == [
    "loads[\{bank: true}]: baseline [5], reported missing (exact)",
    "loads[\{bank: true} #2][0]: baseline missing, reported 1 (exact)",
  ]

  for reported in [[31, 11, 21], [11, 21, 31], [21, 31, 11]] {
    expect compare(one_bank<Int>([30, 10, 20]), one_bank<Int>(reported))
        .map(drift => "{drift.baseline} {drift.reported}")
      == ["30 31", "10 11", "20 21"]
  }
}

test "that's so of the entries that are left, once the unchanged ones are paired" {
  expect lines(one_bank<Int>([3, 2, 1, 9]), one_bank<Int>([8, 7, 3, 6, 5])) == [
    "loads[\{bank: true} #2]: baseline 2, reported 6 (exact)",
    "loads[\{bank: true} #3]: baseline 1, reported 5 (exact)",
    "loads[\{bank: true} #4]: baseline 9, reported 7 (exact)",
    "loads[\{bank: true} #5]: baseline missing, reported 8 (exact)",
  ]
}

test "the baseline's lowest chooses first, if neither side has fewer" {
  // Each is furthest from the one opposite it, so there are two best ways, which both cross.
  baseline = one_bank([(1, 1, 0, 0), (2, 0, 1, 0), (3, 0, 0, 1)])
  reported = one_bank([(11, 0, 1, 1), (12, 1, 0, 1), (13, 1, 1, 0)])
  expect compare(baseline, reported)
      .filter(drift => drift.steps.last() == Step.field("0"))
      .map(drift => "{drift.baseline} {drift.reported}")
    == ["1 12", "2 13", "3 11"]
}

test "gained entries are numbered from low to high, and listed in the unit's order" {
  expect lines(one_bank<Int>([]), one_bank<Int>([10, 9])) == [
    "loads[\{bank: true} #2]: baseline missing, reported 10 (exact)",
    "loads[\{bank: true}]: baseline missing, reported 9 (exact)",
  ]
}

data Site { rows: List<Rack<Rack<Int>>?> }

test "Maps are paired however deep they are, even inside one another" {
  (a, b) = (one_bank<Int>([1, 2, 3]), one_bank<Int>([3, 2, 4]))
  baseline = Site { rows: [one_bank([a, b])] }
  expect compare(baseline, Site { rows: [one_bank([reversed(b), reversed(a)])] }).is_empty()
  expect compare(baseline, Site { rows: [one_bank([reversed(a), reversed(b)])] }).is_empty()
  expect lines(baseline, Site { rows: [one_bank([one_bank<Int>([5, 3, 2]), reversed(a)])] })
    == ["rows[0].loads[\{bank: true} #2].loads[\{bank: true} #3]: baseline 4, reported 5 (exact)"]
}

test "hundreds of entries are paired" {
  baseline = one_bank(List.filled_by(300, i => i))
  reported = one_bank(List.filled_by(300, i => if i == 7 { -1 } else { i }))
  expect lines(baseline, reversed(reported))
    == ["loads[\{bank: true} #8]: baseline 7, reported -1 (exact)"]
}

// Each side has loads of its own, and the two have some in common, all in any order.
test "each load that only one side has is reported once, however many there are" (seed: u64) {
  var rng = random.new(seed), a = List<Int>(), b = List<Int>(), unshared = List<Text>()
  sides = List.filled_by(3, _ => rng.below(1 << rng.below(8)))
  for side, size in sides {
    for load in side * 1000..side * 1000 + size {
      if side != 0 { a.push(load) }
      if side != 1 { b.push(load) }
      if side != 2 { unshared.push("{load}") }
    }
  }

  rng.shuffle(edit a)
  rng.shuffle(edit b)
  report = compare(one_bank<Int>(a), one_bank<Int>(b))
  values = report.flat_map(drift => ["{drift.baseline}", "{drift.reported}"].list())
  expect values.filter(value => value != "missing").sorted() == unshared.sorted()
}

data Hub { level: Int, ports: Map<Slot, Hub> = Map() }

fn hub(ports: [Hub]) -> Hub { Hub { level: 0, ports: one_bank<Hub>(ports).loads } }

fn chain(length: Int, level: Int) -> Hub {
  var last = Hub { level }
  for _ in 0..length { last = hub([last, hub([])]) }
  last
}

test "a drift at the end of a long chain of such Maps is found in good time" {
  expect lines(chain(40, 1), chain(40, 2))
    == ["ports[\{bank: true}].".repeat(40) + "level: baseline 1, reported 2 (exact)"]
}

// A tree of Hubs that's up to 32 deep, with each Map in any order. Its shape goes by `seed`.
fn shuffled_tree(seed: u64, order_seed: u64, level: Int) -> Hub {
  var shapes = random.new(seed), orders = random.new(order_seed), top = Hub { level }
  for _ in 0..shapes.below(33) {
    var ports = List.filled_by(shapes.below(3), _ => chain(shapes.below(2), 0))
    ports.push(top)
    orders.shuffle(edit ports)
    top = hub(ports)
  }

  top
}

test "the one drift in a tree of any shape is found in good time" (seed: u64, order_seed: u64) {
  report = compare(shuffled_tree(seed, seed, 1), shuffled_tree(seed, order_seed, 2))
  expect report.map(drift => drift.steps.last()) == [some(Step.field("level"))]
}

data Gains { gains: Map<Slot, F64> }
Gains is Settings { gains as :within(1) }

fn gains(values: [F64]) -> Gains { Gains { gains: one_bank<F64>(values).loads } }

test "an entry that both sides have isn't lost for holding a NaN, or being in another order" {
  nan = 0.0 / 0.0
  baseline = one_bank([gains([nan, 2.0]), gains([nan, 1.0])])
  reported = one_bank([gains([1.0, nan])])
  expect compare(baseline, reported).map(drift => drift.path()) == ["loads[\{bank: true}]"]
}

type Loads = List<Load> where it.size <= 6

fn count_of(value: Value, loads: Loads) -> Int {
  loads.count(load => "{value}" == "\{watts: {load.watts}, volts: {load.volts}}")
}

test "a side that's said to lack an entry does have fewer like it" (a: Loads, b: Loads) {
  for drift in compare(one_bank<Load>(a), one_bank<Load>(b)) {
    (lost, gained) = (drift.baseline, drift.reported)
    if gained is :missing { expect count_of(lost, a) > count_of(lost, b) }
    if lost is :missing { expect count_of(gained, b) > count_of(gained, a) }
  }
}

data Shelf { slots: Set<Slot> }

test "a Set's lookalike members are counted" {
  two = Shelf { slots: Set.of([Slot { bank: true, serial: 1 }, Slot { bank: true, serial: 2 }]) }
  expect lines(two, Shelf { slots: Set.of([Slot { bank: true, serial: 3 }]) })
    == ["slots[\{bank: true} #2]: baseline \{bank: true}, reported missing (exact)"]
}
