// Checks how lookalikes of every kind are paired, against trying every pairing. The loads are drawn
// by hand, since generated ones would seldom be close enough for the pairing to matter.

import random { Rng }
import tolerance { Settings, compare }
import /tests/helpers { shuffled, sorted_drifts }

data Slot { bank: Int, serial: Int }
Slot is Settings { skip serial }

data Radio { channel: Int, power: Int }
Radio is Settings { power as :within(2) }

type Load =
  | on
  | off
  | count(Int)
  | level(Int)
  | gain(F64)
  | word(Text?)
  | list(List<Load>?)
  | radios(Set<Radio>)
  | rack(Map<Slot, Load>)

Load is Settings {
  level as :within(1), gain as :within(1), word as :spellings(["on", "ON"])
}

data Unit { fans: Map<Slot, Load> }

test "entries that hold different cases are told apart" {
  first = (Slot { bank: 1, serial: 1 }, Load.on)
  second = (Slot { bank: 1, serial: 2 }, Load.off)
  baseline = Unit { fans: Map.of_pairs([first, second]) }
  expect compare(baseline, Unit { fans: Map.of_pairs([second, first]) }).is_empty()
}

const words: List<Text?> = [none, "", "on", "ON"]

// A Map keeps to two kinds of load, so that its entries are often equal or close.
fn draw_rack(edit rng: Rng, depth: Int) -> Map<Slot, Load> {
  kinds = List.filled_by(2, _ => rng.below(if depth == 0 { 6 } else { 9 }))
  var loads = Map<Slot, Load>()
  for serial in 0..rng.below(6) {
    slot = Slot { bank: rng.below(5) / 4, serial }
    loads[slot] = draw_load(edit rng, kinds[rng.below(2)], depth)
  }

  loads
}

fn draw_load(edit rng: Rng, kind: Int, depth: Int) -> Load {
  match kind {
    0 => if rng.below(2) == 0 { :on } else { :off }
    1 => :count(rng.below(3))
    2 => :level(rng.below(5))
    3 => :gain(F64(rng.below(5)))
    4 => :word(words[rng.below(words.size)])
    5 => :radios(Set.of(List.filled_by(rng.below(5), _ => draw_radio(edit rng))))
    6 => :list(if rng.below(3) == 0 { none } else { draw_rack(edit rng, depth - 1).values() })
    else => :rack(draw_rack(edit rng, depth - 1))
  }
}

fn draw_radio(edit rng: Rng) -> Radio { Radio { channel: rng.below(5) / 4, power: rng.below(8) } }

// The same entries, with each Map and Set in any order.
fn shuffled_rack(edit rng: Rng, loads: Map<Slot, Load>) -> Map<Slot, Load> {
  entries = loads.map((slot, load) => (slot, shuffled_load(edit rng, load)))
  Map.of_pairs(shuffled(edit rng, entries))
}

fn shuffled_load(edit rng: Rng, load: Load) -> Load {
  match load {
    :list(some(items)) => :list(items.map(item => shuffled_load(edit rng, item)))
    :rack(loads) => :rack(shuffled_rack(edit rng, loads))
    :radios(radios) => :radios(Set.of(shuffled(edit rng, radios.keys())))
    else => load
  }
}

test "records with the same values don't drift, whatever their entries hold" (seed: u64) {
  var rng = random.new(seed)
  for _ in 0..20 {
    baseline = Unit { fans: draw_rack(edit rng, 2) }
    expect compare(baseline, Unit { fans: shuffled_rack(edit rng, baseline.fans) }).is_empty()
  }
}

// `drifts` has a row for each entry of one side, and a column for each of the other's `columns`.
// Tries every way to pair as many as can be, and counts each that's left as one drift.
fn fewest(drifts: [List<Int>], columns: [Int]) -> Int {
  row = drifts.first() else return columns.size

  var counts = List<Int>()
  if drifts.size > columns.size { counts.push(1 + fewest(drifts[1..], columns)) }
  for i, column in columns {
    counts.push(row[column] + fewest(drifts[1..], columns[..i] + columns[i + 1..]))
  }

  counts.min() else panic("a row is either paired or left")
}

fn fewest_between<T>(a: [T], b: [T], drifts: fn(T, T) -> Int) -> Int {
  fewest(a.map(x => b.map(y => drifts(x, y))), List.filled_by(b.size, i => i))
}

fn rack_drifts(a: Map<Slot, Load>, b: Map<Slot, Load>) -> Int {
  [0, 1].sum(bank => fewest_between<Load>(in_bank(a, bank), in_bank(b, bank), load_drifts))
}

fn in_bank(loads: Map<Slot, Load>, bank: Int) -> List<Load> {
  loads.keys().filter(slot => slot.bank == bank).map(slot => loads[slot])
}

fn radio_drifts(a: Set<Radio>, b: Set<Radio>) -> Int {
  [0, 1].sum(
    channel => fewest_between<Radio>(
      a.keys().filter(radio => radio.channel == channel),
      b.keys().filter(radio => radio.channel == channel),
      (x, y) => one_if((x.power - y.power).abs() > 2),
    )
  )
}

fn load_drifts(a: Load, b: Load) -> Int {
  match (a, b) {
    (:level(x), :level(y)) => one_if((x - y).abs() > 1)
    (:gain(x), :gain(y)) => one_if((x - y).abs() > 1.0)
    (:word(some("on" | "ON")), :word(some("on" | "ON"))) => 0
    (:list(some(x)), :list(some(y))) => (x.size - y.size).abs()
      + List.filled_by(min(x.size, y.size), i => load_drifts(x[i], y[i])).sum()
    (:radios(x), :radios(y)) => radio_drifts(x, y)
    (:rack(x), :rack(y)) => rack_drifts(x, y)
    else => one_if(a != b)
  }
}

fn one_if(has_drifted: Bool) -> Int {
  if has_drifted { 1 } else { 0 }
}

// Drops or repeats some entries, and moves some numbers by one, at any depth.
fn nudged_rack(edit rng: Rng, loads: Map<Slot, Load>) -> Map<Slot, Load> {
  var nudged_loads = Map<Slot, Load>()
  for slot, load in loads {
    if rng.below(8) > 0 { nudged_loads[slot] = nudged(edit rng, load) }
    if rng.below(8) == 0 {
      nudged_loads[Slot { ..slot, serial: slot.serial + 10 }] = load
    }
  }

  nudged_loads
}

fn nudged(edit rng: Rng, load: Load) -> Load {
  match load {
    :count(n) => :count(n + rng.below(4) / 3)
    :level(n) => :level(n + rng.below(3) - 1)
    :gain(x) => :gain(x + F64(rng.below(3) - 1))
    :word(some("on" | "ON")) => :word(if rng.below(2) == 0 { "on" } else { "ON" })
    :list(some(items)) => :list(items.map(item => nudged(edit rng, item)))
    :radios(radios) =>
      :radios(Set.of(radios.map(r => Radio { ..r, power: r.power + rng.below(3) })))
    :rack(loads) => :rack(nudged_rack(edit rng, loads))
    else => load
  }
}

test "entries of any kind are paired to give the fewest drifts" (seed: u64) {
  var rng = random.new(seed)
  for _ in 0..20 {
    a = draw_rack(edit rng, 2)
    for other in [draw_rack(edit rng, 2), nudged_rack(edit rng, a)] {
      b = shuffled_rack(edit rng, other)
      expect compare(Unit { fans: a }, Unit { fans: b }).size == rack_drifts(a, b)
    }
  }
}

test "the order of the unit's entries never changes which drifts are reported" (seed: u64) {
  var rng = random.new(seed)
  for _ in 0..20 {
    a = draw_rack(edit rng, 2)
    for b in [draw_rack(edit rng, 2), nudged_rack(edit rng, a)] {
      expect sorted_drifts(Unit { fans: a }, Unit { fans: shuffled_rack(edit rng, b) })
        == sorted_drifts(Unit { fans: a }, Unit { fans: b })
    }
  }
}
