// Checks whole reports against a comparison that's written out by hand for one record type. It
// names the type's fields itself, so it also checks that each reported path is one of those.

import tolerance { Settings, compare }

// There are few values, so that generated records are often equal or close.
type Level = Int where -3 <= it <= 3
type Word = Text where it == "" or it == "on" or it == "ON" or it == "off"

data Radio { channel: Level, power: Level, mode: Word? }
Radio is Settings { power as :within(2), mode as :spellings(["on", "ON", ""]) }

data Unit { name: Word?, main: Radio, backup: Radio?, spares: List<Radio>, fans: List<Level?>? }
Unit is Settings { fans as :within(1) }

fn radio_paths(path: Str, a: Radio, b: Radio) -> List<Text> {
  var paths = List<Text>()
  if a.channel != b.channel { paths.push("{path}.channel") }
  if (a.power - b.power).abs() > 2 { paths.push("{path}.power") }

  are_accepted = [a.mode, b.mode].all(mode => mode is some(word) and word != "off")
  if a.mode != b.mode and not are_accepted { paths.push("{path}.mode") }
  paths
}

fn fan_paths(a: [Level?], b: [Level?]) -> List<Text> {
  var paths = List<Text>()
  for i in 0..max(a.size, b.size) {
    is_fine = i < a.size
      and i < b.size
      and (a[i] == b[i] or (a[i] is some(x) and b[i] is some(y) and (x - y).abs() <= 1))
    if not is_fine { paths.push("fans[{i}]") }
  }

  paths
}

fn unit_paths(a: Unit, b: Unit) -> List<Text> {
  var paths = List<Text>()
  if a.name != b.name { paths.push("name") }
  paths += radio_paths("main", a.main, b.main)
  if a.backup is some(x) and b.backup is some(y) {
    paths += radio_paths("backup", x, y)
  } else if a.backup != b.backup {
    paths.push("backup")
  }

  for i in 0..max(a.spares.size, b.spares.size) {
    if a.spares.get(i) is some(x) and b.spares.get(i) is some(y) {
      paths += radio_paths("spares[{i}]", x, y)
    } else {
      paths.push("spares[{i}]")
    }
  }

  if a.fans is some(x) and b.fans is some(y) {
    paths += fan_paths(x, y)
  } else if a.fans != b.fans {
    paths.push("fans")
  }

  paths
}

test "the report has just the paths that the model finds, in its order" (a: Unit, b: Unit) {
  expect compare(a, b).map(drift => drift.path()) == unit_paths(a, b)
}

test "swapping the records swaps each drift's values" (a: Unit, b: Unit) {
  expect compare(a, b).map(drift => (drift.steps, drift.baseline, drift.reported, drift.tolerance))
    == compare(b, a).map(drift => (drift.steps, drift.reported, drift.baseline, drift.tolerance))
}

type Mode = idle | gain(F32) | nested(List<Mode>)

data Everything {
  ratio: F64,
  modes: Map<Text, Mode?>,
  keyed: Map<(u8, Text?), [i16; 2]>,
  tags: Set<Char>,
  timeout: Duration?,
  since: Moment,
}

test "a record of every kind of field doesn't drift from itself" (settings: Everything) {
  expect compare(settings, settings).is_empty()
}
