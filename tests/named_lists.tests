// Lists whose items are matched by name.

import tolerance { Settings, Step, compare }
import ./helpers { lines }

data Port { name: Text, vlan: Int = 10, power: Int = 15 }
Port is Settings { power as :within(2) }

data Switch { ports: List<Port> }
Switch is Settings { ports as :named_by(["name"]) }

test "items with the same name are compared wherever they stand" {
  baseline = Switch { ports: List.filled_by(48, i => Port { name: "eth{i + 1}" }) }
  var ports = copy baseline.ports
  ports[6].power = 18
  ports[8].power = 17
  expect lines(baseline, Switch { ports: ports[1..].reversed() }) == [
    `ports[{name: "eth1"}]: baseline {name: "eth1", vlan: 10, power: 15}, reported missing (exact)`,
    `ports[{name: "eth7"}].power: baseline 15, reported 18 (±2)`,
  ]
}

test "an exact field that isn't in the name drifts by itself" {
  [drift] = compare(
    Switch { ports: [Port { name: "a" }] },
    Switch { ports: [Port { name: "a", vlan: 20 }] },
  ) else panic("expected one drift")
  expect drift.steps == [Step.field("ports"), :key(`{name: "a"}`), :field("vlan")]
}

test "items that share a name are paired for the fewest drifts" {
  reported = Switch { ports: [Port { name: "eth1", vlan: 20 }, Port { name: "eth1", power: 16 }] }
  expect lines(Switch { ports: [Port { name: "eth1" }] }, reported) == [
    `ports[{name: "eth1"} #2]: baseline missing, reported {name: "eth1", vlan: 20, power: 15} (exact)`,
  ]
}

data Route { prefix: Text, table: Text?, metric: Int }
data Router { routes: List<Route> }
Router is Settings { routes as :named_by(["table", "prefix"]) }

fn router(routes: [(Text, Text?, Int)]) -> Router {
  Router { routes: routes.map(route => Route { prefix: route.0, table: route.1, metric: route.2 }) }
}

test "a name has its fields in the record's order, and an absent one isn't an empty one" {
  baseline = router([("0.0.0.0/0", none, 1), ("10.0.0.0/8", "mgmt", 5)])
  expect lines(baseline, router([("10.0.0.0/8", "mgmt", 6), ("0.0.0.0/0", "", 1)])) == [
    `routes[{prefix: "0.0.0.0/0", table: absent}]: baseline {prefix: "0.0.0.0/0", table: absent, metric: 1}, reported missing (exact)`,
    `routes[{prefix: "10.0.0.0/8", table: "mgmt"}].metric: baseline 5, reported 6 (exact)`,
    `routes[{prefix: "0.0.0.0/0", table: ""}]: baseline missing, reported {prefix: "0.0.0.0/0", table: "", metric: 1} (exact)`,
  ]
}

data Named<T: Settings> { ports: T }
Named<T: Settings> is Settings { ports as :named_by(["name"]) }

fn paths<T: Settings + Copy>(baseline: T, reported: T) -> List<Text> {
  compare(Named<T> { ports: baseline }, Named<T> { ports: reported }).map(drift => drift.path())
}

test "the declaration reaches through optionals and a Map's values, to a list or an array" {
  (a, b, c) = (Port { name: "a" }, Port { name: "b" }, Port { name: "b", vlan: 1 })
  expect paths<[Port; 2]?>([a, b], [c, a]) == [`ports[{name: "b"}].vlan`]
  expect paths<[Port]>([a, b], [b, a]).is_empty()
  expect paths<List<Box<Port>>>([Box.of(a), Box.of(b)], [Box.of(b)]) == [`ports[{name: "a"}]`]
  expect paths<Map<Int, List<Port>?>>(Map.of_pairs([(0, [a, b])]), Map.of_pairs([(0, [c, a])]))
    == [`ports[0][{name: "b"}].vlan`]
}

test "a list that's shown whole prints in its own order" {
  reported = Named<List<Port>?> { ports: [Port { name: "b" }, Port { name: "a" }] }
  whole = `[{name: "b", vlan: 10, power: 15}, {name: "a", vlan: 10, power: 15}]`
  expect lines(Named<List<Port>?> { ports: none }, reported)
    == ["ports: baseline absent, reported {whole} (exact)"]
}

data Menu { name: Text, hops: List<Int> = [], items: List<Menu> = [] }
Menu is Settings { items as :named_by(["name"]) }

fn menu(name: Text, items: List<Menu>) -> Menu { Menu { name, items } }

test "such lists may be inside each other's items, where any other still goes by position" {
  (leaf, changed) = (Menu { name: "x", hops: [1, 2] }, Menu { name: "x", hops: [2, 1] })
  expect paths<List<Menu>>(
    [menu("a", [leaf, menu("y", [])]), menu("b", [])],
    [menu("b", []), menu("a", [menu("y", []), changed])],
  ) == [0, 1].map(i => `ports[{name: "a"}].items[{name: "x"}].hops` + "[{i}]")
}

data Stack { menus: Set<Menu> }

test "such a list isn't among the exact parts of a Set's member" {
  (x, y) = (menu("x", []), menu("y", []))
  baseline = Stack { menus: Set.of([menu("a", [x, y])]) }
  expect lines(baseline, Stack { menus: Set.of([menu("a", [y, x])]) }).is_empty()
  expect compare(baseline, Stack { menus: Set.of([menu("a", [y])]) }).map(drift => drift.path())
    == [`menus[{name: "a", hops: []}].items[{name: "x"}]`]
}

data Slot { bank: Int, serial: Int }
Slot is Settings { skip serial }

data Item<T> { name: T, load: Int }

fn expect_exact_names<T: Settings + Copy>(a: T, b: T) {
  is_same = lines(Item<T> { name: a, load: 0 }, Item<T> { name: b, load: 0 }).is_empty()
  found = paths<List<Item<T>>>([Item<T> { name: a, load: 0 }], [Item<T> { name: b, load: 1 }])
  expect found.map(path => path.ends_with(".load"))
    == if is_same { [true].list() } else { [false, false].list() }
}

test "two names are the same just if they'd match as plain fields" (
  texts: (Text?, Text?),
  floats: (F64, F64),
  others: ((List<Bool?>, Duration), (List<Bool?>, Duration)),
) {
  expect_exact_names(texts.0, texts.1)
  expect_exact_names(floats.0, floats.1)
  expect_exact_names(others.0, others.1)
  expect_exact_names(others.0, others.0)
  expect_exact_names<Text>("a", "a #2")
  expect_exact_names(0.0, F64.from_bits(1 << 63))
  expect_exact_names(Slot { bank: 1, serial: 1 }, Slot { bank: 1, serial: 2 })
}
