// Checks whole reports on lists that are matched by name or in any order, against a model that
// tries every pairing. The records are drawn by hand from few values, so that ties are common.

import random { Rng }
import tolerance { Settings, defaults_to }
import /tests/helpers { lines, shuffled, sorted_drifts }

data Port { name: Int, vlan: Int, power: Int, mtu: Int?, tags: List<Int>, levels: List<Int> }

Port is Settings {
  power as :within(1), tags as :any_order, levels as :any_order_within(1)
  mtu as defaults_to(0, :within(1))
}

data Unit { ports: List<Port>, pool: List<Port> }
Unit is Settings { ports as :named_by(["name"]), pool as :any_order }

// What the model needs to know about one item.
data Item {
  key: Text,
  shown: Text,
  rank: List<List<Int>>,  // Items sort by this, and are unchanged if it's equal.
  own_order: List<Int> = [],
  tolerance: Text = "exact",
  number: Int = 0,
  port: Port? = none,
}

fn number_item(n: Int, margin: Int) -> Item {
  if margin == 0 {
    return Item { key: "{n}", shown: "{n}", rank: [[n]], number: n }
  }

  Item { key: "item", shown: "{n}", rank: [[n]], tolerance: "±{margin}", number: n }
}

fn port_item(port: Port, key: Text) -> Item {
  Item {
    key,
    shown: "\{name: {port.name}, vlan: {port.vlan}, power: {port.power}, "
      + "mtu: {mtu_text(port)}, tags: {port.tags}, levels: {port.levels}}",
    rank: [
      [port.name, port.vlan, port.power],
      if port.mtu is some(mtu) { [mtu] } else { [] },
      port.tags.sorted(),
      port.levels.sorted(),
    ],
    own_order: positions(port.tags.size).sorted_by(i => port.tags[i])
      + positions(port.levels.size).sorted_by(i => port.levels[i]),
    port,
  }
}

fn mtu_text(port: Port) -> Text {
  if port.mtu is some(mtu) { "{mtu}" } else { "absent" }
}

fn mtu_item(port: Port) -> Item {
  Item { ..number_item(port.mtu else 0, 1), shown: mtu_text(port), tolerance: "±1; default 0" }
}

fn positions(size: Size) -> List<Int> { List.filled_by(size, i => i) }

fn item_lines(path: Text, a: Item, b: Item) -> List<Text> {
  if a.port is some(x) and b.port is some(y) {
    return item_lines("{path}.vlan", number_item(x.vlan, 0), number_item(y.vlan, 0))
      + item_lines("{path}.power", number_item(x.power, 1), number_item(y.power, 1))
      + item_lines("{path}.mtu", mtu_item(x), mtu_item(y))
      + number_lines("{path}.tags", x.tags, y.tags, 0)
      + number_lines("{path}.levels", x.levels, y.levels, 1)
  }

  if (a.number - b.number).abs() <= Int(a.tolerance != "exact") { return [] }
  ["{path}: baseline {a.shown}, reported {b.shown} ({a.tolerance})"]
}

fn number_lines(path: Text, a: [Int], b: [Int], margin: Int) -> List<Text> {
  list_lines(path, a.map(n => number_item(n, margin)), b.map(n => number_item(n, margin)))
}

// The positions of the items that go by `key`, from low to high.
fn lookalikes(items: [Item], key: Text) -> List<Int> {
  positions(items.size)
    .filter(i => items[i].key == key)
    .sorted_by(i => (copy items[i].rank, copy items[i].own_order))
}

// Every way to pick `count` of `from` in turn, with the earliest picks first.
fn ways(count: Int, from: [Int]) -> List<List<Int>> {
  if count == 0 { return [[]] }
  from.flat_map(
    first => ways(count - 1, from.filter(other => other != first)).map(rest => [first] + rest)
  )
}

// The positions in `a` and `b` of each pair that goes by `key`.
fn best_pairs(a: [Item], b: [Item], key: Text) -> List<(Int, Int)> {
  (xs, ys) = (lookalikes(a, key), lookalikes(b, key))
  pairings = if xs.size <= ys.size {
    ways(xs.size, ys).map(way => List.filled_by(xs.size, i => (xs[i], way[i])))
  } else {
    ways(ys.size, xs).map(way => List.filled_by(ys.size, i => (way[i], ys[i])))
  }

  pairings.min_by(
    pairs => (
      pairs.sum(((i, j)) => Int(item_lines("", a[i], b[j]).size)),
      pairs.count(((i, j)) => a[i].rank != b[j].rank),
    )
  ) else panic("there's always a way")
}

fn place(path: Text, key: Text, earlier: Int) -> Text {
  if earlier == 0 { "{path}[{key}]" } else { "{path}[{key} #{earlier + 1}]" }
}

fn list_lines(path: Text, a: [Item], b: [Item]) -> List<Text> {
  pairs = Set.of(a.map(item => copy item.key)).keys().flat_map(key => best_pairs(a, b, key))
  var report = List<Text>()
  for i, item in a {
    at = place(path, item.key, a[..i].count(other => other.key == item.key))
    report += match pairs.first_where(pair => pair.0 == i) {
      some(pair) => item_lines(at, item, b[pair.1])
      none => ["{at}: baseline {item.shown}, reported missing ({item.tolerance})"]
    }
  }

  for j, item in b {
    gained = lookalikes(b, item.key).filter(other => not pairs.any(pair => pair.1 == other))
    if gained.find(j) is some(lower) {
      at = place(path, item.key, lookalikes(a, item.key).size + lower)
      report.push("{at}: baseline missing, reported {item.shown} ({item.tolerance})")
    }
  }

  report
}

fn model_lines(a: Unit, b: Unit) -> List<Text> {
  list_lines("ports", a.ports.map(named), b.ports.map(named))
    + list_lines("pool", a.pool.map(pooled), b.pool.map(pooled))
}

fn named(port: Port) -> Item { port_item(port, "\{name: {port.name}}") }

fn pooled(port: Port) -> Item { port_item(port, "\{name: {port.name}, vlan: {port.vlan}}") }

fn draw_ports(edit rng: Rng, most_numbers: Int, has_mtus: Bool) -> List<Port> {
  List.filled_by(rng.below(5), _ => Port {
    name: rng.below(5) / 4,
    vlan: rng.below(3) / 2,
    power: 8 + rng.below(5),
    mtu: if has_mtus and rng.below(3) > 0 { rng.below(5) - 2 } else { none },
    tags: List.filled_by(rng.below(most_numbers + 1), _ => rng.below(2)),
    levels: List.filled_by(rng.below(most_numbers + 1), _ => rng.below(6) - 2),
  })
}

fn draw_unit(edit rng: Rng, most_numbers: Int, has_mtus: Bool) -> Unit {
  Unit {
    ports: draw_ports(edit rng, most_numbers, has_mtus),
    pool: draw_ports(edit rng, most_numbers, has_mtus),
  }
}

test "the report has just the lines that the model finds, in its order" (seed: u64) {
  has_mtus = each(false, true)
  var rng = random.new(seed)
  for most_numbers in [0, 0, 1, 2, 3] {
    (a, b) =
      (draw_unit(edit rng, most_numbers, has_mtus), draw_unit(edit rng, most_numbers, has_mtus))
    expect lines(a, b) == model_lines(a, b)
  }
}

fn shuffled_inside(edit rng: Rng, ports: [Port]) -> List<Port> {
  shuffled(edit rng, ports).map(port => Port {
    ..port,
    tags: shuffled(edit rng, port.tags),
    levels: shuffled(edit rng, port.levels),
  })
}

test "reordering the unit's items never changes which drifts are reported" (seed: u64) {
  has_mtus = each(false, true)
  var rng = random.new(seed)
  for most_numbers in 0..5 {
    (a, b) =
      (draw_unit(edit rng, most_numbers, has_mtus), draw_unit(edit rng, most_numbers, has_mtus))
    outer = Unit { ports: shuffled(edit rng, b.ports), pool: shuffled(edit rng, b.pool) }
    expect lines(a, outer).sorted() == lines(a, b).sorted()

    inner = Unit {
      ports: shuffled_inside(edit rng, b.ports),
      pool: shuffled_inside(edit rng, b.pool),
    }

    expect sorted_drifts(a, inner) == sorted_drifts(a, b) and lines(b, inner).is_empty()
  }
}
