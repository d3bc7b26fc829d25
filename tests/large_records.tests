// Generated values are small, so these check that nothing stops short in a large record.

import random
import tolerance { Settings, Step, compare, defaults_to }
import ./helpers { shuffled }

data Holder<T> { held: T }

fn paths<T: Settings + Copy>(a: T, b: T) -> List<Text> {
  compare(Holder<T> { held: a }, Holder<T> { held: b }).map(drift => drift.path())
}

// This is more than a u16 can count.
const size = 70_000

fn numbers() -> List<Int> { List.filled_by(size, i => i) }

test "the last item of a long list, slice or array is compared" {
  var changed = numbers()
  changed[size - 1] = 0
  expect paths(numbers(), changed) == ["held[69999]"]
  expect paths<[Int]>(numbers(), changed[..size - 1]) == ["held[69999]"]

  var array: [u8; 1000] = [0; 1000]
  array[999] = 1
  expect paths<[u8; 1000]>([0; 1000], array) == ["held[999]"]
}

test "the last entry of a large Map or Set is compared" {
  baseline = Map.of(numbers(), n => (n, 0))
  expect paths(baseline, Map.of(numbers(), n => (n, n / (size - 1)))) == ["held[69999]"]
  expect paths(Set.of(numbers()), Set.of(numbers()[..size - 1])) == ["held[69999]"]
}

test "a report has every drift, however many there are" {
  every_path = numbers().map(i => "held[{i}]")
  expect paths(numbers(), numbers().map(n => n + 1)) == every_path
  expect paths(List<Int>(), numbers()) == every_path
}

test "every part of a wide record is compared" {
  zeros = (0, 0, 0, 0, 0, 0, 0, 0, 0, 0, 0, 0, 0, 0, 0, 0, 0, 0, 0, 0, 0, 0, 0, 0, 0, 0, 0, 0, 0, 0)
  ones = (1, 1, 1, 1, 1, 1, 1, 1, 1, 1, 1, 1, 1, 1, 1, 1, 1, 1, 1, 1, 1, 1, 1, 1, 1, 1, 1, 1, 1, 1)
  expect paths(zeros, ones) == List.filled_by(30, i => "held.{i}")
}

data Menu { value: Int, children: List<Menu> = [] }

fn nested(depth: Int, value: Int) -> Menu {
  var menu = Menu { value }
  for _ in 0..depth { menu = Menu { value: 0, children: [menu] } }
  menu
}

test "a drift is found however deep it is" {
  expect paths(nested(300, 1), nested(300, 2)) == ["held" + ".children[0]".repeat(300) + ".value"]
}

test "a deep record that has drifted at every level is reported in good time" {
  var baseline = Menu { value: 0 }, reported = Menu { value: 1 }
  for _ in 0..1500 {
    baseline = Menu { value: 0, children: [baseline] }
    reported = Menu { value: 1, children: [reported] }
  }

  expect compare(baseline, reported).map(drift => drift.steps.size)
    == List.filled_by(1501, level => 2 * level + 1)
}

type Layer =
  | numbers(List<Int>)
  | list(List<Layer>)
  | map(Map<Int, Layer>)
  | tuple((Int, Box<Layer>?))
  | record(Holder<Box<Layer>>)

// Has 100 numbers, below 2,000 layers of the kinds that `seed` picks.
fn layers(seed: u64, number: Int) -> Layer {
  var rng = random.new(seed), top = Layer.numbers(List.filled(100, number))
  for _ in 0..2000 {
    top = match rng.below(4) {
      0 => :list([top])
      1 => :map(Map.of_pairs([(0, top)]))
      2 => :tuple((0, Box.of(top)))
      else => :record(Holder { held: Box.of(top) })
    }
  }

  top
}

test "long paths through every kind of container are reported in good time" {
  seed = u64(each(0..3))
  report = compare(Holder { held: layers(seed, 0) }, Holder { held: layers(seed, 1) })
  expect report.map(drift => (drift.steps.size, drift.steps.first(), drift.steps.last()))
    == List.filled_by(100, i => (4003, some(Step.field("held")), some(Step.index(i))))
}

data Route { prefix: Text, metric: Int }
data Router { routes: List<Route> = [], pool: List<Route> = [], levels: List<Int> = [] }

Router is Settings {
  routes as :named_by(["prefix"]), pool as :any_order, levels as :any_order_within(2)
}

test "a shuffled table of 100,000 routes is compared in good time" {
  set_time_limit(120s)
  var rng = random.new(1)
  routes = List.filled_by(100_000, i => Route { prefix: "net {i}", metric: 1 })
  changed = shuffled(edit rng, [Route { prefix: "net 0", metric: 2 }] + routes[1..] + [routes[9]])
  expect paths(Router { routes }, Router { routes: changed })
    == [`held.routes[{prefix: "net 0"}].metric`, `held.routes[{prefix: "net 9"} #2]`]
  expect paths(Router { pool: routes }, Router { pool: changed }).size == 3
}

test "so are many repeats, and many items that are all within their margin" {
  set_time_limit(120s)
  var rng = random.new(1)
  route = Route { prefix: "net", metric: 1 }
  baseline = Router { pool: List.filled(size, route), levels: numbers() }
  reported = Router {
    pool: List.filled(size - 1, route),
    levels: shuffled(edit rng, numbers().map(n => n + 2)),
  }

  expect paths(baseline, reported) == [`held.pool[{prefix: "net", metric: 1} #70000]`]
}

data Link { name: Text, mtu: Int? }
Link is Settings { mtu as defaults_to(1500) }

data Fabric { links: List<Link> }
Fabric is Settings { links as :any_order }

test "so are 100,000 items that are absent where the baseline has the default" {
  set_time_limit(120s)
  var rng = random.new(1)
  links =
    List.filled_by(100_000, i => Link { name: "eth{i}", mtu: if i == 9 { 576 } else { 1500 } })
  reported = shuffled(edit rng, links.map(link => Link { ..link, mtu: none }))
  expect paths(Fabric { links }, Fabric { links: reported }) == [`held.links[{name: "eth9"}].mtu`]
}
