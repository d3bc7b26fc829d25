// Lists that are declared to be in any order.

import tolerance { Settings, Tolerance, compare }
import ./helpers { lines }

data Bag<T> { items: T }
Bag<T: Settings> is Settings { items as :any_order }

fn bag_lines<T: Settings + Copy>(baseline: T, reported: T) -> List<Text> {
  lines(Bag<T> { items: baseline }, Bag<T> { items: reported })
}

fn bag_paths<T: Settings + Copy>(baseline: List<T>, reported: List<T>) -> List<Text> {
  compare(Bag { items: baseline }, Bag { items: reported }).map(drift => drift.path())
}

data Resolver { dns: List<Text>? }
Resolver is Settings { dns as :any_order }

fn dns(servers: List<Text>) -> Resolver { Resolver { dns: servers } }

test "an absent list doesn't match an empty one" {
  expect lines(Resolver { dns: none }, dns([])) == ["dns: baseline absent, reported [] (exact)"]
  expect lines(dns([]), Resolver { dns: none }) == ["dns: baseline [], reported absent (exact)"]
}

test "items may swap places, but repeats count" {
  baseline = dns(["1.1.1.1", "8.8.8.8"])
  expect lines(baseline, dns(["8.8.8.8", "1.1.1.1"])).is_empty()
  expect lines(baseline, dns(["9.9.9.9", "8.8.8.8", "8.8.8.8"])) == [
    `dns["1.1.1.1"]: baseline "1.1.1.1", reported missing (exact)`,
    `dns["9.9.9.9"]: baseline missing, reported "9.9.9.9" (exact)`,
    `dns["8.8.8.8" #2]: baseline missing, reported "8.8.8.8" (exact)`,
  ]
}

test "a list that's shown whole prints in its own order" {
  expect lines(Resolver { dns: none }, dns(["b", "a", "b"]))
    == [`dns: baseline absent, reported ["b", "a", "b"] (exact)`]
}

data Meter { levels: List<Int?> }
Meter is Settings { levels as :any_order_within(2) }

fn level_lines(baseline: List<Int?>, reported: List<Int?>) -> List<Text> {
  lines(Meter { levels: baseline }, Meter { levels: reported })
}

test "a margin applies to each item" {
  expect level_lines([10, 12, 14], [16, 14, 12]).is_empty()

  reports: List<List<Int?>> = [[8, 33], [33, 8]]
  expect level_lines([30, 5], each(reports)) == [
    "levels[item]: baseline 30, reported 33 (±2)",
    "levels[item #2]: baseline 5, reported 8 (±2)",
  ]
}

test "an item that takes the margin goes by `item`, even if it's absent" {
  expect level_lines([none, 5], [6, 0]) == ["levels[item]: baseline absent, reported 0 (±2)"]
  expect level_lines([5], []) == ["levels[item]: baseline 5, reported missing (±2)"]
}

test "a dozen items find their equals among more than a thousand" {
  baseline = List<Int?>.filled_by(12, i => 100 * (i + 1))
  reported = List<Int?>.filled_by(1400, level => level)
  gained = List.filled_by(1400, level => level).filter(level => not baseline.has(level))
  report = level_lines(baseline, reported)
  expect report.size == 1388
  expect report[0] == "levels[item #13]: baseline missing, reported 0 (±2)"
  expect report[1387] == "levels[item #1400]: baseline missing, reported 1399 (±2)"
  for i, level in gained {
    expect report[i] == "levels[item #{13 + i}]: baseline missing, reported {level} (±2)"
  }
}

data Band { gain: Int }
Band is Settings { gain as :within(2) }

data Mixer { bands: List<Band> }
Mixer is Settings { bands as :any_order }

data Desk { mixers: List<Mixer> }
Desk is Settings { mixers as :any_order }

test "the extra records in an item's long list count against pairing it" {
  bands = List.filled_by(20, i => Band { gain: 10 * i })
  baseline = Desk { mixers: [Mixer { bands }, Mixer { bands: [Band { gain: 5 }] + bands[1..17] }] }
  whole = bands.map(band => "\{gain: {band.gain}}").join(", ")
  expect lines(baseline, Desk { mixers: [Mixer { bands: bands[..17] }] }) == [
    "mixers[\{}]: baseline \{bands: [{whole}]}, reported missing (exact)",
    "mixers[\{} #2].bands[\{}].gain: baseline 5, reported 0 (±2)",
  ]
}

data Modes { words: List<Text>? }
Modes is Settings { words as :any_order_spellings(["on", "ON"]) }

fn modes(words: List<Text>) -> Modes { Modes { words } }

test "spellings apply to each item" {
  expect lines(modes(["on", "off"]), modes(["off", "ON"])).is_empty()
  expect lines(modes(["on", "off"]), modes(["OFF", "ON"]))
    == [`words[item #2]: baseline "off", reported "OFF" (spellings "on", "ON")`]
}

test "a drift has the margin, the spellings or exact, and not the way that its list was matched" {
  expect compare(Resolver { dns: none }, dns([]))[0].tolerance == :exact
  expect compare(Modes { words: none }, modes([]))[0].tolerance == :spellings(["on", "ON"])
  expect "{Tolerance.any_order_within(2)}" == "±2, in any order"
}

data Group { id: Int, members: List<Text>, limits: Map<Text, Int> }
Group is Settings { members as :any_order }

data Site { groups: List<Group> }
Site is Settings { groups as :any_order }

fn group(id: Int, members: List<Text>, limits: [(Text, Int)] = []) -> Group {
  Group { id, members, limits: Map.of_pairs(limits) }
}

test "an item's Maps and unordered lists aren't among its exact parts" {
  baseline = Site { groups: [group(1, ["a", "b"], [("cpu", 1), ("mem", 2)]), group(2, ["c"])] }
  reported = Site { groups: [group(2, ["d", "c"]), group(1, ["b", "a"], [("mem", 2), ("cpu", 1)])] }
  expect lines(baseline, reported)
    == [`groups[{id: 2}].members["d"]: baseline missing, reported "d" (exact)`]
}

data Zone { id: Int, tags: Box<Set<Int>>? = none, resolver: Resolver = Resolver { dns: none } }

test "nor are they when they're absent" {
  reported = Zone { id: 1, tags: Box.of(Set<Int>()), resolver: dns([]) }
  expect bag_lines<List<Zone>>([Zone { id: 1 }], [reported]) == [
    `items[{id: 1, resolver: {}}].tags: baseline absent, reported {} (exact)`,
    `items[{id: 1, resolver: {}}].resolver.dns: baseline absent, reported [] (exact)`,
  ]
}

type Filter = allow(Set<Int>) | ranked(Int, List<Set<Int>>) | servers(List<Text>)
Filter is Settings { servers as :any_order }

test "nor when they're in a case or a list" {
  (one, two) = (Set.of([1]), Set.of([2, 1]))
  expect bag_paths<Filter>(
    [:allow(one), :ranked(7, [one]), :servers(["a", "b"])],
    [:servers(["b", "c", "a"]), :ranked(7, [two]), :allow(two)],
  )
    == [
      "items[allow].allow.0[2]",
      "items[ranked(0: 7, 1: [])].ranked.1[0][2]",
      `items[servers].servers.0["c"]`,
    ]
}

test "an item that's a Map or a Set goes by `item`" {
  expect bag_paths<Set<Int>?>([Set.of([1]), Set.of([2, 3])], [Set.of([3, 2]), none])
    == ["items[item]"]
  expect bag_paths([Map.of_pairs([(1, 1)])], [Map.of_pairs([(1, 2)])]) == ["items[item][1]"]
}

test "the declaration reaches through optionals and a Map's values, to the first list" {
  expect bag_lines<[Int; 2]?>([1, 2], [2, 1]).is_empty()
  expect bag_lines<[Int]>([1, 2], [2, 1]).is_empty()
  expect bag_lines<Box<List<Int>>>(Box.of([1, 2]), Box.of([2, 1])).is_empty()
  expect bag_lines<Map<Int, List<Int>?>>(Map.of_pairs([(0, [1, 2])]), Map.of_pairs([(0, [2, 3])]))
    == [
      "items[0][1]: baseline 1, reported missing (exact)",
      "items[0][3]: baseline missing, reported 3 (exact)",
    ]
}

test "a list inside that one still goes by position" {
  expect bag_paths<List<Int>>([[1, 2], [3]], [[3], [2, 1]]) == ["items[[1, 2]]", "items[[2, 1]]"]
}

data Curves { spans: List<List<Int>> }
Curves is Settings { spans as :any_order_within(1) }

expect lines(Curves { spans: [[0, 5], [9]] }, Curves { spans: [[8], [5, 4]] })
  == ["spans[item][0]: baseline 0, reported 5 (±1)"]

test "such a list may be inside a Set's members" {
  baseline = (Set.of([dns(["a", "b"]), dns(["c", "d"])]), 0)
  expect lines(baseline, (Set.of([dns(["d", "c"]), dns(["b", "a"])]), 0)).is_empty()
  expect lines(baseline, (Set.of([dns(["d"]), dns(["b", "a"])]), 0))
    == [`0[{} #2].dns["c"]: baseline "c", reported missing (exact)`]
}

data Plain { value: F64 }

test "a float matches as it does in a plain field" (a: F64, b: F64) {
  expect bag_paths([a], [b]).is_empty() == lines(Plain { value: a }, Plain { value: b }).is_empty()
  expect bag_paths([0.0, F64.nan()], [-F64.nan(), F64.from_bits(1 << 63)]).is_empty()
  expect bag_paths([F32(0)], [F32(F64.from_bits(1 << 63))]).is_empty()
}

test "of two items that differ only in their own order, the same one is always gained" {
  (one, other) = (dns(["a", "b"]), dns(["b", "a"]))
  expect bag_lines<List<Resolver>>([one], [one, other])
    == bag_lines<List<Resolver>>([one], [other, one])
}
