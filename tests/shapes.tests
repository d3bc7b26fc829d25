// Variants, tuples, arrays, wrappers, and types that are compared as their text.

import addr
import time
import tolerance { Settings, compare }
import ./helpers { lines }

type Speed = off | auto | fixed(Int) | ramp(from: Int, to: Int)
Speed is Settings { fixed as :within(50) }
data Fan { speed: Speed }

test "a variant drifts as a whole when its case changes" {
  expect lines(Fan { speed: :off }, Fan { speed: :auto })
    == ["speed: baseline off, reported auto (exact)"]
  expect lines(Fan { speed: :fixed(0) }, Fan { speed: :ramp(0, 9) })
    == ["speed: baseline fixed(0: 0), reported ramp(from: 0, to: 9) (exact)"]
}

test "the values of one case are held to that case's tolerance" {
  expect lines(Fan { speed: :fixed(900) }, Fan { speed: :fixed(950) }).is_empty()
  expect lines(Fan { speed: :fixed(900) }, Fan { speed: :fixed(951) })
    == ["speed.fixed.0: baseline 900, reported 951 (±50)"]
  expect lines(Fan { speed: :ramp(1, 2) }, Fan { speed: :ramp(1, 3) })
    == ["speed.ramp.to: baseline 2, reported 3 (exact)"]
}

type Band = range(low: Int, middle: Int, high: Int) | named(Text, Text) | tuned(Fan)
Band is Settings { range as :within(5), named as :spellings(["2g", "2.4"]) }
data Antenna { band: Band }

fn band_lines(a: Band, b: Band) -> List<Text> { lines(Antenna { band: a }, Antenna { band: b }) }

test "a case gives its tolerance to each of its parts" {
  expect band_lines(:range(0, 10, 20), :range(5, 15, 25)).is_empty()
  expect band_lines(:range(0, 10, 20), :range(6, 16, 26)) == [
    "band.range.low: baseline 0, reported 6 (±5)",
    "band.range.middle: baseline 10, reported 16 (±5)",
    "band.range.high: baseline 20, reported 26 (±5)",
  ]
  expect band_lines(:named("2g", "2g"), :named("2.4", "2.4")).is_empty()
  expect band_lines(:named("2g", "2g"), :named("2g", "5g"))
    == [`band.named.1: baseline "2g", reported "5g" (spellings "2g", "2.4")`]
}

test "a record inside a case keeps its own tolerances" {
  expect band_lines(:tuned(Fan { speed: :fixed(0) }), :tuned(Fan { speed: :fixed(50) })).is_empty()
  expect band_lines(:tuned(Fan { speed: :fixed(0) }), :tuned(Fan { speed: :fixed(51) }))
    == ["band.tuned.0.speed.fixed.0: baseline 0, reported 51 (±50)"]
}

data Curve { span: (Int, Int), points: [u8; 2], rest: [Int] }
Curve is Settings { span as :within(1), points as :within(2), rest as :within(3) }

test "tuples, arrays and slices pass their field's tolerance on" {
  baseline = Curve { span: (0, 0), points: [0, 0], rest: [0, 0] }
  reported = Curve { span: (2, 1), points: [2, 3], rest: [4, 3] }
  expect lines(baseline, reported) == [
    "span.0: baseline 0, reported 2 (±1)",
    "points[1]: baseline 0, reported 3 (±2)",
    "rest[0]: baseline 0, reported 4 (±3)",
  ]
}

data Color { rgba: (u8, u8, u8, u8) }
Color is Settings { rgba as :within(1) }

expect lines(Color { rgba: (0, 0, 0, 0) }, Color { rgba: (1, 1, 1, 2) })
  == ["rgba.3: baseline 0, reported 2 (±1)"]

expect lines((1, 2), (3, 2)) == ["0: baseline 1, reported 3 (exact)"]

type Percent = Int where 0 <= it <= 100
type Dbm = distinct i8
type Volts = Decimal(1) where it >= 0
data Wrapped { load: Percent, power: Dbm, supply: Volts, boxed: Box<Int>, frozen: Frozen<Int?> }

Wrapped is Settings {
  load as :within(1), power as :within(1), supply as :within(1)
  boxed as :within(1), frozen as :within(1)
}

fn wrapped(n: u8) -> Wrapped {
  Wrapped {
    load: Percent(n),
    power: Dbm(i8(n)),
    supply: Volts(n),
    boxed: Box.of(Int(n)),
    frozen: Frozen.of(some(Int(n))),
  }
}

test "a wrapper is compared as what's inside it" {
  expect lines(wrapped(0), wrapped(1)).is_empty()
  expect lines(wrapped(0), wrapped(2)) == [
    "load: baseline 0, reported 2 (±1)",
    "power: baseline 0, reported 2 (±1)",
    "supply: baseline 0.0, reported 2.0 (±1)",
    "boxed: baseline 0, reported 2 (±1)",
    "frozen: baseline 0, reported 2 (±1)",
  ]
}

data Lease { gateway: addr.Addr, ends: time.Date }

fn lease(gateway: Str, ends: Str) -> Lease {
  Lease {
    gateway: addr.Addr.read(gateway) else panic("not an address"),
    ends: time.Date.read(ends) else panic("not a date"),
  }
}

test "addresses and dates are compared as their text" {
  expect lines(lease("10.0.0.1", "2027-01-07"), lease("10.0.0.2", "2027-02-08")) == [
    `gateway: baseline "10.0.0.1", reported "10.0.0.2" (exact)`,
    `ends: baseline "2027-01-07", reported "2027-02-08" (exact)`,
  ]
}

data Resolver { server: addr.Addr }
Resolver is Settings { server as :spellings(["1.1.1.1", "1.0.0.1"]) }

fn resolver(server: Str) -> Resolver {
  Resolver { server: addr.Addr.read(server) else panic("not an address") }
}

test "an address can have spellings" {
  expect lines(resolver("1.1.1.1"), resolver("1.0.0.1")).is_empty()
  expect lines(resolver("1.1.1.1"), resolver("1.1.1.2"))
    == [`server: baseline "1.1.1.1", reported "1.1.1.2" (spellings "1.1.1.1", "1.0.0.1")`]
}

type Port = distinct u16

Port is Shown {
  fn text(self) -> Text { "port {u16(self)}" }
}

Port is FromText {
  fn read(text: Str) -> Port? { Port(try u16.of(try text.trim_prefix("port ").to_int())) }
}

data Listener { port: Port }
Listener is Settings { port as :within(1) }

test "a distinct number stays a number, even if it's FromText" {
  expect lines(Listener { port: Port(80) }, Listener { port: Port(82) })
    == ["port: baseline 80, reported 82 (±1)"]
}

type Mac = distinct [u8; 2]

Mac is Shown {
  fn text(self) -> Text { "{@value[0]}:{@value[1]}" }
}

Mac is FromText {
  fn read(text: Str) -> Mac? {
    (high, low) = text.cut(':')
    Mac([try u8.of(try high.to_int()), try u8.of(try (try low).to_int())])
  }
}

data Nic { mac: Mac }

test "a distinct array stays an array, even if it's FromText" {
  expect lines(Nic { mac: Mac([0, 0]) }, Nic { mac: Mac([1, 1]) })
    == ["mac[0]: baseline 0, reported 1 (exact)", "mac[1]: baseline 0, reported 1 (exact)"]
}
