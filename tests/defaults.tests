// Optional fields that count as a factory default while they're absent.

import addr { Addr }
import tolerance { Settings, Tolerance, Value, compare, defaults_to }
import ./helpers { lines }

data Unit { mtu: Int? = none, power: Int? = none, mode: Text? = none, lldp: Bool? = none }

Unit is Settings {
  mtu as defaults_to(1500)
  power as defaults_to(20, :within(2))
  mode as defaults_to("bridge", :spellings(["bridge", "br"]))
  lldp as defaults_to(true)
}

test "an absent field matches its default, on either side, and another absent one" {
  expect lines(Unit { mtu: 1500 }, Unit {}).is_empty()
  expect lines(Unit {}, Unit { mtu: 1500 }).is_empty()
  expect lines(Unit {}, Unit {}).is_empty()
}

test "a drift shows what each side really has, and the default" {
  expect lines(Unit { mtu: 9000 }, Unit {})
    == ["mtu: baseline 9000, reported absent (exact; default 1500)"]
  expect lines(Unit {}, Unit { mtu: 1501 })
    == ["mtu: baseline absent, reported 1501 (exact; default 1500)"]
}

test "a margin applies to the default" {
  expect lines(Unit { power: each(18, 22) }, Unit {}).is_empty()
  expect lines(Unit { power: 23 }, Unit {})
    == ["power: baseline 23, reported absent (±2; default 20)"]
  expect lines(Unit {}, Unit { power: 17 })
    == ["power: baseline absent, reported 17 (±2; default 20)"]
}

test "two present values are compared with each other, and not with the default" {
  expect lines(Unit { power: 18 }, Unit { power: 22 })
    == ["power: baseline 18, reported 22 (±2; default 20)"]
  expect lines(Unit { power: 30, mode: "router" }, Unit { power: 32, mode: "router" }).is_empty()
}

test "spellings apply to the default" {
  expect lines(Unit {}, Unit { mode: "br" }).is_empty()
  expect lines(Unit {}, Unit { mode: "router" })
    == [`mode: baseline absent, reported "router" (spellings "bridge", "br"; default "bridge")`]
}

test "a Bool can have a default" {
  expect lines(Unit { lldp: true }, Unit {}).is_empty()
  expect lines(Unit { lldp: false }, Unit {})
    == ["lldp: baseline false, reported absent (exact; default true)"]
}

test "a caller can read the default from a drift, and the tolerance without it" {
  report = compare(Unit { power: 23, mode: "router", lldp: false }, Unit {})
  expect report.map(drift => (drift.default(), drift.tolerance.without_default())) == [
    (some(Value.integer(20)), Tolerance.within(2)),
    (some(Value.text("bridge")), Tolerance.spellings(["bridge", "br"])),
    (some(Value.flag(true)), Tolerance.exact),
  ]
  expect Set.of(report.map(drift => drift.tolerance)).has(defaults_to(20, :within(2)))
}

test "a drift has the default even if neither side is absent" {
  expect compare(Unit { power: 18 }, Unit { power: 22 }).map(drift => drift.default())
    == [some(Value.integer(20))]
}

test "a default isn't for the record that holds its field" {
  report = compare((some(Unit {}), 0), (none, 0))
  expect report.map(drift => (drift.path(), drift.default(), drift.tolerance.without_default()))
    == [("0", none, :exact)]
}

data Blanks { banner: Text? = none, proxy: Text? = none, vlan: Int? = none, is_on: Bool? = none }

Blanks is Settings {
  banner as defaults_to("", :spellings(["", "-"]))
  proxy as defaults_to("off", :spellings(["off", ""]))
  vlan as defaults_to(0), is_on as defaults_to(false)
}

test "an absent text never matches an empty one, whatever its default is" {
  expect lines(Blanks {}, Blanks { banner: "", proxy: "" }) == [
    `banner: baseline absent, reported "" (spellings "", "-"; default "")`,
    `proxy: baseline absent, reported "" (spellings "off", ""; default "off")`,
  ]
  expect lines(Blanks { banner: "", proxy: "" }, Blanks {}).size == 2
}

test "such a default still matches whatever isn't empty, and so do 0 and false" {
  set = Blanks { banner: "-", proxy: "off", vlan: 0, is_on: false }
  expect lines(Blanks {}, set).is_empty() and lines(set, Blanks {}).is_empty()
  expect lines(set, Blanks { ..set, banner: "", proxy: "" }).is_empty()
}

data Shell { prompt: Text? = none }
Shell is Settings { prompt as defaults_to(" > ") }

test "a default keeps the spaces at its ends" {
  expect lines(Shell {}, Shell { prompt: " > " }).is_empty()
  expect lines(Shell {}, Shell { prompt: ">" })
    == [`prompt: baseline absent, reported ">" (exact; default " > ")`]
}

type Percent = Int where 0 <= it <= 100
type Dbm = distinct i8

data Wrapped {
  load: Percent? = none,
  power: Dbm? = none,
  boxed: Box<u64?> = Box.of(none),
  name: Str? = none,
  grade: Char? = none,
  gateway: Addr? = none,
}

Wrapped is Settings {
  load as defaults_to(100), power as defaults_to(Dbm(-128)), boxed as defaults_to(u64.max_value())
  name as defaults_to("a\nb"), grade as defaults_to("é"), gateway as defaults_to("10.0.0.1")
}

test "so can a type that's compared as an integer or a text" {
  set = Wrapped {
    load: 100,
    power: Dbm(-128),
    boxed: Box.of(u64.max_value()),
    name: "a\nb",
    grade: 'é',
    gateway: Addr.read("10.0.0.1"),
  }

  expect lines(set, Wrapped {}).is_empty() and lines(Wrapped {}, set).is_empty()
  expect lines(Wrapped {}, Wrapped { power: Dbm(127), name: "a", gateway: Addr.read("::1") }) == [
    "power: baseline absent, reported 127 (exact; default -128)",
    `name: baseline absent, reported "a" (exact; default "a\nb")`,
    `gateway: baseline absent, reported "::1" (exact; default "10.0.0.1")`,
  ]
}

type Speed = off | ramp(from: Int?, to: Int?)
Speed is Settings { ramp as defaults_to(50, :within(1)) }
data Fan { speed: Speed }

test "a case gives its default to each of its parts" {
  expect lines(Fan { speed: :ramp(none, 52) }, Fan { speed: :ramp(51, none) })
    == ["speed.ramp.to: baseline 52, reported absent (±1; default 50)"]
}

data Port { name: Text, mtu: Int? }
Port is Settings { mtu as defaults_to(1500) }

data Switch { ports: List<Port> = [], spares: Set<Port> = Set() }
Switch is Settings { ports as :any_order }

fn port(name: Text, mtu: Int?) -> Port { Port { name, mtu } }

test "a field with a default isn't among an item's exact parts" {
  baseline = Switch { ports: [port("eth1", 1500), port("eth2", 9000), port("eth3", none)] }
  expect lines(baseline, Switch { ports: [port("eth2", none), port("eth1", none)] }) == [
    `ports[{name: "eth2"}].mtu: baseline 9000, reported absent (exact; default 1500)`,
    `ports[{name: "eth3"}]: baseline {name: "eth3", mtu: absent}, reported missing (exact)`,
  ]
}

test "nor among a Set member's" {
  baseline = Switch { spares: Set.of([port("eth1", 1500), port("eth2", 9000)]) }
  expect lines(baseline, Switch { spares: Set.of([port("eth2", none), port("eth1", none)]) })
    == [`spares[{name: "eth2"}].mtu: baseline 9000, reported absent (exact; default 1500)`]
}

fn mtu_changes(baseline: List<Int?>, reported: List<Int?>) -> List<Text> {
  (a, b) = (baseline.map(mtu => port("eth", mtu)), reported.map(mtu => port("eth", mtu)))
  compare(Switch { ports: a }, Switch { ports: b })
    .map(drift => "{drift.baseline} to {drift.reported}".replace(`name: "eth", `, ""))
}

test "lookalikes are paired so that an absent field meets its default" {
  expect mtu_changes([576, 1500], [none, 576]).is_empty()
  expect mtu_changes([none, 576], [9000, 1500]) == ["576 to 9000"]
}

test "in a tie, an absent field still differs from its default" {
  expect mtu_changes([none, 1500], [1500]) == ["\{mtu: absent} to missing"]
  expect mtu_changes([1500], [none, 1500]) == ["missing to \{mtu: absent}"]
  expect mtu_changes([1500, none], [none]) == ["\{mtu: 1500} to missing"]
}

test "and it's lower than any value" {
  expect mtu_changes([576, none], [9000, 100]) == ["576 to 9000", "absent to 100"]
}
