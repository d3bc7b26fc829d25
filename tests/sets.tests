// Sets whose members declare tolerances of their own.

import tolerance { Settings, compare }
import ./helpers { lines }

data Radio { channel: u8, power: Int }
Radio is Settings { power as :within(2) }

data Unit<T: Key> { radios: Set<T> }

fn unit<T: Key + Copy>(members: [T]) -> Unit<T> { Unit<T> { radios: Set.of(members) } }

fn radio(channel: u8, power: Int) -> Radio { Radio { channel, power } }

fn radio_lines(baseline: [Radio], reported: [Radio]) -> List<Text> {
  lines(unit<Radio>(baseline), unit<Radio>(reported))
}

test "a member's field is held to its own margin" {
  expect radio_lines([radio(6, 20)], [radio(6, 22)]).is_empty()
  expect radio_lines([radio(6, 20)], [radio(6, 23)])
    == ["radios[\{channel: 6}].power: baseline 20, reported 23 (±2)"]
}

test "members that share their exact fields are paired, whatever their order" {
  baseline = [radio(6, 10), radio(6, 20), radio(11, 20)]
  expect radio_lines(baseline, [radio(11, 19), radio(6, 21), radio(6, 8)]).is_empty()
  expect radio_lines(baseline, [radio(11, 19), radio(6, 24), radio(6, 8)])
    == ["radios[\{channel: 6} #2].power: baseline 20, reported 24 (±2)"]
}

test "members that have all drifted are paired low with low" {
  expect radio_lines([radio(6, 10), radio(6, 30)], [radio(6, 33), radio(6, 13)]) == [
    "radios[\{channel: 6}].power: baseline 10, reported 13 (±2)",
    "radios[\{channel: 6} #2].power: baseline 30, reported 33 (±2)",
  ]
}

test "every member may stray, though leaving most unchanged would take just one drift" {
  baseline = [10, 12, 14, 16].map(power => radio(6, power))
  expect radio_lines(baseline, [18, 16, 14, 12].map(power => radio(6, power))).is_empty()
}

// Radios whose powers are a margin apart, and have all risen by `rise`.
fn ladder(size: Size, rise: Int) -> List<Radio> {
  List.filled_by(size, i => radio(6, 2 * i + rise))
}

test "that's so however many members there are" {
  for size in List.filled_by(40, i => i + 1) + [70, 300, 600] {
    for rise in [-2, 2] {
      expect radio_lines(ladder(size, 0), ladder(size, rise).reversed()).is_empty()

      // With one more on either side, that one is the only drift.
      longer = ladder(size, rise).reversed() + [radio(6, 9000)]
      expect radio_lines(ladder(size, 0), longer).size == 1
        and radio_lines(longer, ladder(size, 0)).size == 1
    }
  }
}

test "members are paired on every channel, however many there are" {
  baseline = List.filled_by(768, i => radio(u8(i % 256), i))
  expect radio_lines(baseline, baseline.reversed()).is_empty()
}

test "one member can't stand in for two" {
  expect radio_lines([radio(6, 20), radio(6, 21)], [radio(6, 21)])
    == ["radios[\{channel: 6}]: baseline \{channel: 6, power: 20}, reported missing (exact)"]
}

test "each member that's gained has a line of its own" {
  reported = [30, 31, 32, 33, 34, 35, 36, 37, 20].map(power => radio(6, power))
  expect radio_lines([radio(6, 20)], reported) == List.filled_by(8, i => {
    gained = "\{channel: 6, power: {30 + i}}"
    "radios[\{channel: 6} #{2 + i}]: baseline missing, reported {gained} (exact)"
  })
}

test "a member whose exact field changes is lost, and another is gained" {
  expect radio_lines([radio(6, 20)], [radio(7, 20)]) == [
    "radios[\{channel: 6}]: baseline \{channel: 6, power: 20}, reported missing (exact)",
    "radios[\{channel: 7}]: baseline missing, reported \{channel: 7, power: 20} (exact)",
  ]
}

data Site { unit: Unit<Radio>? = none }

test "a whole Set prints its members in full" {
  [drift] = compare(Site {}, Site { unit: unit([radio(6, 20), radio(6, 21)]) })
    else panic("expected one drift")
  expect "{drift.reported}" == "\{radios: \{\{channel: 6, power: 20}, \{channel: 6, power: 21}}}"
}

data Port { name: Text, slot: Int }
Port is Settings { name as :spellings(["eth0", "Ethernet0"]) }

test "a member's field may take any of its spellings" {
  baseline = unit([Port { name: "eth0", slot: 1 }])
  expect compare(baseline, unit([Port { name: "Ethernet0", slot: 1 }])).is_empty()
}

// There are few values, so that generated members are often equal or close.
type Level = Int where 0 <= it <= 2
type Word = Text where it == "" or it == "on" or it == "ON"

data Power { band: Bool, level: Level }
Power is Settings { level as :within(1) }

data Mode { word: Word?, serial: Level }

Mode is Settings {
  skip serial
  word as :spellings(["on", "ON"])
}

type Member = off | fixed(Level) | fans(List<Level>) | powers(List<Power?>) | both((Power, Mode))
Member is Settings { fixed as :within(1), fans as :within(1) }

data Field { member: Member }

fn is_match(a: Member, b: Member) -> Bool {
  compare(Field { member: a }, Field { member: b }).is_empty()
}

// Tries every way to give each of `a` a member of `b` that it would match as a plain field.
fn can_all_match(a: [Member], b: [Member]) -> Bool {
  first = a.first() else return b.is_empty()
  for i, other in b {
    if is_match(first, other) and can_all_match(a[1..], b[..i] + b[i + 1..]) { return true }
  }

  false
}

fn expect_as_fields(a: [Member], b: [Member]) {
  (baseline, reported) = (unit<Member>(a), unit<Member>(b))
  expect compare(baseline, reported).is_empty()
    == can_all_match(baseline.radios.keys(), reported.radios.keys())
}

test "a tolerance means the same in a Set as it does anywhere else" (a: Member, b: Member) {
  expect_as_fields([a], [b])
}

type Members<T> = List<T> where it.size <= 4

test "a Set has drifted unless all its members can be matched" (pairs: Members<(Power, Power)>) {
  mode = Mode { word: none, serial: 0 }
  expect_as_fields(
    pairs.map(pair => Member.both((pair.0, mode))),
    pairs.map(pair => Member.both((Power { ..pair.0, level: pair.1.level }, mode))).reversed(),
  )
}
