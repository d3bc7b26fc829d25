// Maps and their keys, and Sets whose members are exact.

import tolerance { Settings, compare }
import ./helpers { lines }

data Board { limits: Map<Text, Int>? = none, vlans: Set<u16>? = none }
Board is Settings { limits as :within(2) }

fn limits(pairs: [(Text, Int)]) -> Board { Board { limits: Map.of_pairs(pairs) } }

test "a Map's values are compared by key, in whatever order they came" {
  expect lines(limits([("cpu", 80), ("psu", 60)]), limits([("psu", 62), ("cpu", 78)])).is_empty()
  expect lines(limits([("cpu", 80), ("psu", 60)]), limits([("gpu", 60), ("cpu", 83)])) == [
    `limits["cpu"]: baseline 80, reported 83 (±2)`,
    `limits["psu"]: baseline 60, reported missing (±2)`,
    `limits["gpu"]: baseline missing, reported 60 (±2)`,
  ]
}

test "a Set drifts by each member that only one side has" {
  expect lines(Board { vlans: Set.of([1, 2, 3]) }, Board { vlans: Set.of([4, 3, 1]) }) == [
    "vlans[2]: baseline 2, reported missing (exact)",
    "vlans[4]: baseline missing, reported 4 (exact)",
  ]
}

test "an absent Map or Set doesn't match an empty one" {
  expect lines(Board { vlans: Set<u16>() }, limits([])) == [
    "limits: baseline absent, reported \{} (±2)",
    "vlans: baseline \{}, reported absent (exact)",
  ]
  expect lines(Board { vlans: Set.of([1, 2]) }, limits([("cpu", 80)])) == [
    `limits: baseline absent, reported {"cpu": 80} (±2)`,
    "vlans: baseline \{1, 2}, reported absent (exact)",
  ]
}

data Keyed<K: Key> { values: Map<K, Int>, members: Set<K> }

fn keyed<K: Key + Copy>(keys: [K]) -> Keyed<K> {
  Keyed<K> { values: Map.of(keys, key => (key, 1)), members: Set.of(keys) }
}

// A key that changes is lost and gained, in both the Map and the Set.
fn expect_exact_keys<K: Settings + Key + Copy>(a: K, b: K) {
  expect compare(keyed<K>([a]), keyed<K>([b])).size == if a == b { 0 } else { 4 }
}

test "keys and members that are nearly the same are told apart" {
  texts: List<Text> = ["cpu", "CPU", "cpu ", "cpu #2", `"cpu"`, "", " ", "\n", `\n`, "absent"]
  for a in texts {
    for b in texts {
      expect_exact_keys(a, b)
      expect_exact_keys<Text?>(none, b)
    }
  }

  expect_exact_keys<(Text, Text)>((`a", 1: "b`, "c"), ("a", `b", 1: "c`))
  expect_exact_keys<Text>("a".repeat(1000) + "1", "a".repeat(1000) + "2")
}

test "a key keeps its spelling in a path" {
  expect lines(limits([("CPU", 80)]), limits([("cpu", 80)])) == [
    `limits["CPU"]: baseline 80, reported missing (±2)`,
    `limits["cpu"]: baseline missing, reported 80 (±2)`,
  ]
}

type Link = absent | missing | up

test "a case that's named absent isn't taken for an absent key" {
  links: List<Link?> = [none, Link.absent, Link.missing, Link.up]
  expect_exact_keys(each(links), each(links))
}

type Cents = Decimal(2)

type Name =
  | number(i128)
  | amount(Cents)
  | text(Text?)
  | letter(Char)
  | link(Link??)
  | time(Duration, Moment)
  | path(List<Text>, Bool)

test "keys of any kind match only when they're equal" (a: Name, b: Name) {
  expect_exact_keys(a, b)
  expect_exact_keys(a, a)
}

data Slot { bank: Int, serial: Int = 0 }
Slot is Settings { skip serial }
data Rack { loads: Map<Slot, Int> }

fn rack(first: Int, second: Int) -> Rack {
  Rack { loads: Map.of_pairs([(Slot { bank: 1 }, first), (Slot { bank: 1, serial: 9 }, second)]) }
}

test "keys that print alike don't hide each other" {
  expect lines(rack(1, 2), rack(3, 4)) == [
    "loads[\{bank: 1}]: baseline 1, reported 3 (exact)",
    "loads[\{bank: 1} #2]: baseline 2, reported 4 (exact)",
  ]
}

data Radio { channel: u8, power: Int }
Radio is Settings { power as :within(2) }
data Shelf { loads: Map<Slot, Radio> }

fn shelf(serial: Int, power: Int) -> Shelf {
  Shelf { loads: Map.of_pairs([(Slot { bank: 1, serial }, Radio { channel: 6, power })]) }
}

test "a key's skipped field may change, and its value keeps its own tolerances" {
  expect lines(shelf(1, 20), shelf(2, 23))
    == ["loads[\{bank: 1}].power: baseline 20, reported 23 (±2)"]
}
