// How a drift and its values print.

import tolerance { Settings, Tolerance, Value }
import ./helpers { lines }

data Port { name: Text, speeds: List<Int> }
data Switch { fan: Int = 0, mode: Text = "on", ports: List<Port> = [], banner: Text? = none }

Switch is Settings {
  fan as :within(3)
  mode as :spellings(["on", "ON"])
}

test "a drift prints as one line, with its path, both values and its tolerance" {
  baseline = Switch { ports: [Port { name: "a", speeds: [10] }] }
  reported = Switch {
    fan: -4,
    mode: "off\nfan: fine",
    ports: [Port { name: "a", speeds: [100] }, Port { name: "b", speeds: [1, 2] }],
    banner: "",
  }

  expect lines(baseline, reported) == [
    "fan: baseline 0, reported -4 (±3)",
    `mode: baseline "on", reported "off\nfan: fine" (spellings "on", "ON")`,
    "ports[0].speeds[0]: baseline 10, reported 100 (exact)",
    `ports[1]: baseline missing, reported {name: "b", speeds: [1, 2]} (exact)`,
    `banner: baseline absent, reported "" (exact)`,
  ]
}

test "a device can't add a line to a report, or rewrite one on a terminal" {
  reported = Switch { banner: "a\u{85}b\u{2028}c\u{9b}2K\u{202e}" }
  expect lines(Switch {}, reported)
    == [`banner: baseline absent, reported "a\u{85}b\u{2028}c\u{9b}2K\u{202e}" (exact)`]
}

data Labels { text: Text, keys: Map<Text, Int>, members: Set<Text>, nested: List<Text>? }

// Puts `text` in each place that a report can print it from.
fn printed_with(text: Text) -> Text {
  blank = Labels { text: "-", keys: Map(), members: Set(), nested: none }
  labels = Labels { text, keys: Map.of_pairs([(text, 0)]), members: Set.of([text]), nested: [text] }
  lines(blank, labels).join(" ") + "{Tolerance.spellings([text])}"
}

fn is_safe_to_print(text: Str) -> Bool { not text.char_list().any(c => c.is_unsafe_to_print()) }

test "no character that's unsafe to print reaches a report" {
  for code in 0..=0x10ffff {
    if Char.of(u32(code)) is some(c) and c.is_unsafe_to_print() {
      expect is_safe_to_print(printed_with("{c}"))
    }
  }
}

test "any text prints safely, and unlike any other" (a: Text, b: Text) {
  expect is_safe_to_print(printed_with(a))
  expect (printed_with(a) == printed_with(b)) == (a == b)
}

type Link = absent | missing
data Uplink { links: List<Link?> }

test "a case doesn't print as a value that isn't there" {
  expect lines(Uplink { links: [none] }, Uplink { links: [Link.absent, Link.missing] }) == [
    "links[0]: baseline absent, reported :absent (exact)",
    "links[1]: baseline missing, reported :missing (exact)",
  ]
}

type Milli = Decimal(3)

test "a Decimal prints as it would by itself" (amount: Milli) {
  expect "{Value.decimal(amount.units, 3)}" == "{amount}"
}

fn printed(value: Value) -> Text { "{value}" }

expect printed(:decimal(Int.min_value(), 18)) == "-9.223372036854775808"
expect printed(:decimal(-5, 0)) == "-5"
expect printed(:holds_absent(2)) == "some(some(absent))"
expect printed(:float32(0.1)) == "0.1"
expect printed(:float(0.25)) == "0.25" and printed(:flag(true)) == "true"

test "times print down to the microsecond" {
  expect printed(:duration(1s + 1us)) == "1.000001s"
  expect printed(:moment(Moment.epoch() + 1us)) == "1970-01-01T00:00:00.000001Z"
}
