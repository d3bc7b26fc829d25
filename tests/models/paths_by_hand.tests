// Checks whole reports against a comparison that's written out by hand for a few record types. It
// names the types' fields itself, so it also checks that each reported path is one of those.
// None of its records has lookalikes.

import tolerance { Settings, compare, defaults_to }

// There are few values, so that generated records are often equal or close.
type Level = Int where -3 <= it <= 3
type Word = Text where it == "" or it == "on" or it == "ON" or it == "off"

data Radio { channel: Level, power: Level, mode: Word? }
Radio is Settings { power as :within(2), mode as :spellings(["on", "ON", ""]) }

data Unit { name: Word?, main: Radio, backup: Radio?, spares: List<Radio>, fans: List<Level?>? }
Unit is Settings { fans as :within(1) }

fn radio_paths(path: Str, a: Radio, b: Radio) -> List<Text> {
  var paths = List<Text>()
  if a.channel != b.channel { paths.push("{path}.channel") }
  if (a.power - b.power).abs() > 2 { paths.push("{path}.power") }

  are_accepted = [a.mode, b.mode].all(mode => mode is some(word) and word != "off")
  if a.mode != b.mode and not are_accepted { paths.push("{path}.mode") }
  paths
}

fn fan_paths(a: [Level?], b: [Level?]) -> List<Text> {
  var paths = List<Text>()
  for i in 0..max(a.size, b.size) {
    is_fine = i < a.size
      and i < b.size
      and (a[i] == b[i] or (a[i] is some(x) and b[i] is some(y) and (x - y).abs() <= 1))
    if not is_fine { paths.push("fans[{i}]") }
  }

  paths
}

fn unit_paths(a: Unit, b: Unit) -> List<Text> {
  var paths = List<Text>()
  if a.name != b.name { paths.push("name") }
  paths += radio_paths("main", a.main, b.main)
  if a.backup is some(x) and b.backup is some(y) {
    paths += radio_paths("backup", x, y)
  } else if a.backup != b.backup {
    paths.push("backup")
  }

  for i in 0..max(a.spares.size, b.spares.size) {
    if a.spares.get(i) is some(x) and b.spares.get(i) is some(y) {
      paths += radio_paths("spares[{i}]", x, y)
    } else {
      paths.push("spares[{i}]")
    }
  }

  if a.fans is some(x) and b.fans is some(y) {
    paths += fan_paths(x, y)
  } else if a.fans != b.fans {
    paths.push("fans")
  }

  paths
}

test "the report has just the paths that the model finds, in its order" (a: Unit, b: Unit) {
  expect compare(a, b).map(drift => drift.path()) == unit_paths(a, b)
}

test "swapping the records swaps each drift's values" (a: Unit, b: Unit) {
  expect compare(a, b).map(drift => (drift.steps, drift.baseline, drift.reported, drift.tolerance))
    == compare(b, a).map(drift => (drift.steps, drift.reported, drift.baseline, drift.tolerance))
}

type Curve = flat | step(Level) | ramp(from: Level, to: Level)
Curve is Settings { ramp as :within(1) }

data Board {
  serial: Level,
  curve: Curve,
  span: (Level, Level),
  gains: [Level; 2],
  limits: Map<Word, Level>,
  tags: Set<Word>,
  radio: Box<Radio>,
}

Board is Settings {
  skip serial
  span as :within(1), gains as :within(2), limits as :within(3), radio as :exact
}

fn beyond(margin: Int, path: Text, a: Int, b: Int) -> List<Text> {
  if (a - b).abs() > margin { [path] } else { [] }
}

fn curve_paths(a: Curve, b: Curve) -> List<Text> {
  match (a, b) {
    (:flat, :flat) => []
    (:step(x), :step(y)) => beyond(0, "curve.step.0", x, y)
    (:ramp(from, to), :ramp(other_from, other_to)) =>
      beyond(1, "curve.ramp.from", from, other_from) + beyond(1, "curve.ramp.to", to, other_to)
    else => ["curve"]
  }
}

fn board_paths(a: Board, b: Board) -> List<Text> {
  var paths = curve_paths(a.curve, b.curve)
  paths += beyond(1, "span.0", a.span.0, b.span.0) + beyond(1, "span.1", a.span.1, b.span.1)
  for i in 0..2 { paths += beyond(2, "gains[{i}]", a.gains[i], b.gains[i]) }
  for key, x in a.limits {
    is_fine = b.limits.get(key) is some(y) and (x - y).abs() <= 3
    if not is_fine { paths.push("limits[\"{key}\"]") }
  }

  for key, _ in b.limits {
    if not a.limits.has(key) { paths.push("limits[\"{key}\"]") }
  }

  lost = a.tags.keys().filter(tag => not b.tags.has(tag))
  gained = b.tags.keys().filter(tag => not a.tags.has(tag))
  for tag in lost + gained { paths.push("tags[\"{tag}\"]") }
  paths + radio_paths("radio", a.radio.value, b.radio.value)
}

test "variants, tuples, arrays, Maps and Sets drift where the model says" (a: Board, b: Board) {
  expect compare(a, b).map(drift => drift.path()) == board_paths(a, b)
}

data Link { mtu: Level?, power: Level?, mode: Word?, banner: Word?, lldp: Bool? }

Link is Settings {
  mtu as defaults_to(0), power as defaults_to(1, :within(2)), lldp as defaults_to(false)
  mode as defaults_to("on", :spellings(["on", "ON", ""])), banner as defaults_to("")
}

fn is_blank_for_absent(a: Word?, b: Word?) -> Bool { [a, b].has(none) and [a, b].has("") }

fn link_paths(a: Link, b: Link) -> List<Text> {
  var paths = beyond(0, "mtu", a.mtu else 0, b.mtu else 0)
  paths += beyond(2, "power", a.power else 1, b.power else 1)
  if (a.mode == "off") != (b.mode == "off") or is_blank_for_absent(a.mode, b.mode) {
    paths.push("mode")
  }

  if a.banner != b.banner { paths.push("banner") }
  if (a.lldp else false) != (b.lldp else false) { paths.push("lldp") }
  paths
}

test "fields with defaults drift where the model says" (a: Link, b: Link) {
  expect compare(a, b).map(drift => drift.path()) == link_paths(a, b)
}

type Mode = idle | gain(F32) | nested(List<Mode>)

data Everything {
  ratio: F64,
  modes: Map<Text, Mode?>,
  keyed: Map<(u8, Text?), [i16; 2]>,
  tags: Set<Char>,
  timeout: Duration?,
  since: Moment,
}

test "a record of every kind of field doesn't drift from itself" (settings: Everything) {
  expect compare(settings, settings).is_empty()
}
