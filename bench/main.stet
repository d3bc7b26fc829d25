// Prints the report for one large input, as in `bench levels-off 10000`. test/speed.sh checks each
// of them, and README.md's times are for these.

import random { Rng }
import tolerance { Drift, Settings, compare, defaults_to }

data Rule { action: Text, hosts: Set<Text> }
data Firewall { rules: List<Rule> }
Firewall is Settings { rules as :any_order }

data Meter<T> { levels: List<T> }
Meter<T: Settings> is Settings { levels as :any_order_within(2) }

data Bank { meters: List<Meter<Int>> }

data Radio { power: Int, levels: List<Int> }
Radio is Settings { power as :within(2), levels as :any_order_within(2) }

data Site<T> { radios: List<T> }
Site<T: Settings> is Settings { radios as :any_order }

data Band { gain: Int }
Band is Settings { gain as :within(2) }

data Mixer { bands: List<Band> }
Mixer is Settings { bands as :any_order }

data Link { power: Int, noise: Int, mtu: Int?, limits: Map<Text, Int> }

Link is Settings {
  power as :within(2), noise as :within(2), mtu as defaults_to(1500), limits as :within(2)
}

data Modes { words: List<Text> }
Modes is Settings { words as :any_order_spellings(["on", "ON"]) }

fn main() -> u8 {
  [name, digits] = Env.args() else return usage()
  size = Size.of(digits.to_int() else return usage()) else return usage()
  drifts = report("{name}", size) else return usage()
  for drift in drifts { Console.print("{drift}") }
  0
}

fn usage() -> u8 {
  Log.line("usage: bench NAME SIZE")
  2
}

fn report(name: Str, size: Size) -> List<Drift>? {
  var rng = random.new(1)
  match name {
    "rule-gains" => firewalls(rules(size), one_gains(rules(size), "8.8.8.8"))
    "rule-gains-reversed" => firewalls(rules(size), one_gains(rules(size), "1.1.1.1").reversed())
    "rules-all-gain" => firewalls(rules(size), rules(size).map(rule => with_host(rule, "8.8.8.8")))
    "rules-alike" => {
      baseline = List.filled_by(size, i => with_host(rules(1)[0], "host {i}"))
      firewalls(baseline, baseline.map(rule => with_host(rule, "8.8.8.8")))
    }
    "rules-edited" => {
      baseline = drawn_rules(edit rng, size, 1000)
      firewalls(baseline, edited(edit rng, baseline, rule => with_host(rule, "8.8.8.8")))
    }
    "rules-unrelated" =>
      firewalls(drawn_rules(edit rng, size, 100), drawn_rules(edit rng, size, 100))
    "levels-off" => meters(digits(size), digits(size).map(level => level + 3))
    "levels-apart" => meters(List.filled_by(size, i => i), List.filled_by(size, i => i + 3))
    "levels-noisy" => {
      baseline = numbers(edit rng, size, size)
      meters(baseline, baseline[9..].map(level => level + rng.between(-4, 4)))
    }
    "floats-off" => {
      baseline = List.filled_by(size, _ => 10.0 * rng.float())
      meters(baseline, baseline.map(level => level + 3.0))
    }
    "words-changed" => sites([modes(edit rng, size)].list(), [modes(edit rng, size)].list())
    "links-edited" => {
      baseline = links(edit rng, size)
      sites(baseline, edited(edit rng, baseline, link => Link { ..link, power: link.power + 3 }))
    }
    "links-unrelated" => sites(links(edit rng, size), links(edit rng, size))
    "power-changes" => sites(radios(size, 1000), first_power(mirrored(radios(size, 1000)), 5))
    "radios-same" => sites(radios(2, size), mirrored(radios(2, size)))
    "radios-off" => sites(radios(size, 1000), raised(radios(size, 1000)))
    "long-radios-off" => sites(radios(2, size), raised(radios(2, size)))
    "mixers-edited" => {
      baseline = List.filled_by(size, _ => mixer(edit rng, 1000))
      sites(baseline, [Mixer { bands: baseline[0].bands[1..] }] + baseline[1..].reversed())
    }
    "long-mixers-unrelated" => sites(
      List.filled_by(size, _ => mixer(edit rng, 1000)),
      List.filled_by(size, _ => mixer(edit rng, 1000)),
    )
    "mixers-unrelated" => sites(
      List.filled_by(size, _ => mixer(edit rng, 5)),
      List.filled_by(size, _ => mixer(edit rng, 5)),
    )
    "small-groups" => compare(
      Bank { meters: small_meters(edit rng, size) },
      Bank { meters: small_meters(edit rng, size) },
    )
    else => none
  }
}

fn firewalls(baseline: List<Rule>, reported: List<Rule>) -> List<Drift> {
  compare(Firewall { rules: baseline }, Firewall { rules: reported })
}

fn meters<T: Settings + Copy>(baseline: List<T>, reported: List<T>) -> List<Drift> {
  compare(Meter { levels: baseline }, Meter { levels: reported })
}

fn sites<T: Settings + Copy>(baseline: List<T>, reported: List<T>) -> List<Drift> {
  compare(Site { radios: baseline }, Site { radios: reported })
}

fn rules(count: Size) -> List<Rule> {
  List.filled_by(count, i => Rule {
    action: "allow",
    hosts: Set.of(List<Text>.filled_by(20, k => "10.{k}.{i / 256}.{i % 256}")),
  })
}

// Each rule has up to 20 hosts, out of `host_count`.
fn drawn_rules(edit rng: Rng, count: Size, host_count: Size) -> List<Rule> {
  List.filled_by(count, _ => Rule {
    action: "allow",
    hosts: Set.of(List<Text>.filled_by(rng.below(21), _ => "host {rng.below(host_count)}")),
  })
}

fn with_host(rule: Rule, host: Text) -> Rule {
  Rule { ..rule, hosts: rule.hosts.union(Set.of([host])) }
}

fn one_gains(rules: [Rule], host: Text) -> List<Rule> {
  List.filled_by(rules.size, i => if i == rules.size / 2 {
    with_host(rules[i], host)
  } else {
    rules[i]
  })
}

// Loses about one item in 100, changes about one in 10, and shuffles them.
fn edited<T: Copy + Owned>(edit rng: Rng, items: [T], change: fn(T) -> T) -> List<T> {
  var kept = List<T>()
  for item in items {
    roll = rng.below(100)
    if roll > 0 {
      kept.push(if roll <= 10 { change(item) } else { item })
    }
  }

  rng.shuffle(edit kept)
  kept
}

fn digits(count: Size) -> List<Int> { List.filled_by(count, i => i % 10) }

fn numbers(edit rng: Rng, count: Size, limit: Size) -> List<Int> {
  List.filled_by(count, _ => rng.below(limit))
}

// Each has from 2 to 12 levels, which are a group of lookalikes of their own.
fn small_meters(edit rng: Rng, count: Size) -> List<Meter<Int>> {
  List.filled_by(count, i => Meter { levels: numbers(edit rng, 2 + i % 11, 30) })
}

fn modes(edit rng: Rng, count: Size) -> Modes {
  words = numbers(edit rng, count, 2 * count)
  Modes {
    words: words.map(n => match n % 10 {
      0 => "on"
      1 => "ON"
      else => "mode {n}"
    }),
  }
}

fn links(edit rng: Rng, count: Size) -> List<Link> {
  List.filled_by(count, _ => Link {
    power: rng.below(100),
    noise: rng.below(100),
    mtu: match rng.below(3) {
      0 => none
      1 => 1500
      else => 9000
    },
    limits: Map.of_pairs([("cpu", rng.below(100))]),
  })
}

fn mixer(edit rng: Rng, count: Size) -> Mixer {
  Mixer { bands: numbers(edit rng, count, 4 * count).map(gain => Band { gain }) }
}

fn radios(count: Size, level_count: Size) -> List<Radio> {
  List.filled_by(count, r => Radio {
    power: 10 * r,
    levels: List.filled_by(level_count, i => (i * i + 37 * r * i + r) % 1000),
  })
}

fn mirrored(radios: [Radio]) -> List<Radio> {
  radios.map(radio => Radio { ..radio, levels: radio.levels.reversed() })
}

fn first_power(radios: [Radio], power: Int) -> List<Radio> {
  [Radio { ..radios[0], power }] + radios[1..]
}

fn raised(radios: [Radio]) -> List<Radio> {
  radios.map(radio => Radio { ..radio, levels: radio.levels.map(level => level + 3) })
}
