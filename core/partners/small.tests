import random
import /tolerance { Settings, defaults_to, snapshot }
import ./catalog { Catalog }
import ./distances
import ./ordering

data Port { power: Int, mtu: Int?, gains: List<Int>?, limits: Map<Int, Int> }

Port is Settings {
  power as :within(1), mtu as defaults_to(1), gains as :within(1)
}

fn draw_ports(edit rng: random.Rng, count: Size, spread: Int) -> List<Part> {
  List.filled_by(count, _ => snapshot(Port {
    power: rng.below(3 * spread),
    mtu: if rng.below(spread) == 0 { none } else { rng.below(spread) },
    gains: if rng.below(spread) == 0 {
      none
    } else {
      List.filled_by(rng.below(3), _ => rng.below(4))
    },
    limits: Map.of_pairs(List.filled_by(rng.below(spread), _ => (rng.below(3), rng.below(2)))),
  }))
}

fn sorted(parts: [Part]) -> List<read Part> {
  var borrowed = List<read Part>(), ordered = List<read Part>()
  for part in parts { borrowed.push(part) }
  for position in ordering.low_to_high(borrowed) { ordered.push(parts[position]) }
  ordered
}

test "a few lookalikes get the pairs that the search for many would give them" (seed: u64) {
  var rng = random.new(seed), catalog = Catalog.new()
  (size, spread) = (rng.between(1, most_rows), rng.between(1, 4))
  a = draw_ports(edit rng, size, spread)
  b = draw_ports(edit rng, size + rng.below(2) * rng.below(8), spread)
  (few, many) = (sorted(a), sorted(b))
  (rows, columns) = (catalog.add(few), catalog.add(many))
  expect weigh_every_pair(few, many) == distances.search_for_partners(catalog, rows, columns)
}
