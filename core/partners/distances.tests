import random { Rng }
import ../values { Part, Step, Tolerance, Value }

fn bag(items: [Value], tolerance: Tolerance) -> Part {
  var parts = Map<Step, Part>()
  for i, value in items {
    parts[:key(if i == 0 { "item" } else { "item #{i + 1}" })] = Part { value, tolerance }
  }

  Part { value: :group(:unordered_list, parts), tolerance }
}

// Each item that's too many is a drift, and so is each of the best pairs that doesn't match.
fn fewest_drifts(a: [Value], b: [Value], tolerance: Tolerance) -> Int {
  if a.size > b.size { return fewest_drifts(b, a, tolerance) }

  cells = a.flat_map(x => b.map(y => u32(Int(not matches(x, y, tolerance)))))
  columns = graph.min_cost_assignment(a.size, b.size, cells)
  var total = b.size - a.size
  for row, column in columns {
    total += cells[row * b.size + (column else panic("it has one"))]
  }

  total
}

fn draw_value(edit rng: Rng, kind: Int) -> Value {
  n = rng.between(-12, 12)
  if rng.below(10) == 0 {
    return if n < 0 { :absent } else { :holds_absent(1) }
  }

  match kind {
    0 => :integer(n * 23)
    1 => :decimal(n * 230, 1)
    2 => :float(
      if n == 12 { F64.nan() } else if n == -12 { -F64.infinity() } else { F64(n) * 23.0 + 0.2 }
    )
    3 => :float32(F32(n) * 23.0 + 0.2)
    else => :text("{n}")
  }
}

test "two bags of single values are as far apart as their best pairs" (seed: u64) {
  var rng = random.new(seed)
  for kind in 0..5 {
    tolerance: Tolerance = if kind < 4 { :within(46) } else { :spellings(["-3", "1", "7", "9"]) }
    a = List.filled_by(rng.below(30), _ => draw_value(edit rng, kind))
    b = List.filled_by(rng.below(30), _ => draw_value(edit rng, kind))
    var catalog = Catalog.new()
    bags = [bag(a, tolerance), bag(b, tolerance), bag(a.reversed(), tolerance)]
    ids = catalog.add([bags[0], bags[1], bags[2]])
    expect drifts(catalog, ids[0], ids[1]) == fewest_drifts(a, b, tolerance)
    expect ids[2] == ids[0]
    expect (ids[0] == ids[1]) == (fewest_drifts(a, b, :exact) == 0)
  }
}
