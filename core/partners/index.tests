import random { Rng }
import /tolerance { Part, Settings, defaults_to, snapshot }

type Load =
  | off
  | level(Int?)
  | word(Text)
  | mtu(Int?)
  | list(List<Load>?)
  | pool(List<Load>)
  | levels(List<Int>)

Load is Settings {
  level as :within(2), word as :spellings(["1", "8", "12"]), mtu as defaults_to(9, :within(2))
  pool as :any_order, levels as :any_order_within(2)
}

fn draw_load(edit rng: Rng, kinds: [Int], depth: Int) -> Load {
  n = rng.below(30)
  match kinds[rng.below(kinds.size)] {
    0 => :level(if n == 0 { none } else { n })
    1 => :word("{n}")
    2 => :mtu(if n < 3 { none } else { n })
    3 => :levels(List.filled_by(n % 4, _ => rng.below(30)))
    4 if depth > 0 =>
      :list(if n == 0 { none } else { draw_loads(edit rng, n % 4, kinds, depth - 1) })
    5 if depth > 0 => :pool(draw_loads(edit rng, n % 4, kinds, depth - 1))
    else => :off
  }
}

fn draw_loads(edit rng: Rng, count: Size, kinds: [Int], depth: Int) -> List<Load> {
  List.filled_by(count, _ => draw_load(edit rng, kinds, depth))
}

test "an index gives the drifts that comparing each value in turn does" (seed: u64) {
  var rng = random.new(seed), catalog = Catalog.new()
  kinds = List.filled_by(rng.between(1, 3), _ => rng.below(7))
  parts = draw_loads(edit rng, 200, kinds, 2).map(load => snapshot((load, 0)))
  var borrowed = List<read Part>()
  for part in parts { borrowed.push(part) }
  ids = catalog.add(borrowed)
  others = Set.of(ids[..60]).keys()
  var index = Index.new(others)
  for id in ids[40..] {
    expect index.drifts_from(catalog, id)
      == others.map(other => u32(distances.drifts(catalog, id, other)))
  }
}
