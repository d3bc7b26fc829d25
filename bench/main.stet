// Prints the report for one large input, as in `bench levels-off 10000`. test/speed.sh checks each
// of them, and README.md's times are for these.

import tolerance { Drift, Settings, compare }

data Rule { action: Text, hosts: Set<Text> }
data Firewall { rules: List<Rule> }
Firewall is Settings { rules as :any_order }

data Meter<T> { levels: List<T> }
Meter<T: Settings> is Settings { levels as :any_order_within(2) }

data Radio { power: Int, levels: List<Int> }
Radio is Settings { power as :within(2), levels as :any_order_within(2) }

data Site<T> { radios: List<T> }
Site<T: Settings> is Settings { radios as :any_order }

fn main() -> u8 {
  [name, size] = Env.args() else return usage()
  for drift in report("{name}", Size.of(size.to_int() else -1) else return usage())
      else return usage() {
    Console.print("{drift}")
  }

  0
}

fn usage() -> u8 {
  Log.line("usage: bench NAME SIZE")
  2
}

fn report(name: Str, size: Size) -> List<Drift>? {
  match name {
    "rule-gains" => firewalls(rules(size), one_gains(rules(size), "8.8.8.8"))
    "rule-gains-reversed" => firewalls(rules(size), one_gains(rules(size), "1.1.1.1").reversed())
    "levels-off" => meters(digits(size), digits(size).map(level => level + 3))
    "power-changes" => sites(radios(size, 1000), first_power(mirrored(radios(size, 1000)), 5))
    "radios-same" => sites(radios(2, size), mirrored(radios(2, size)))
    else => none
  }
}

fn firewalls(baseline: List<Rule>, reported: List<Rule>) -> List<Drift> {
  compare(Firewall { rules: baseline }, Firewall { rules: reported })
}

fn meters<T: Settings + Copy>(baseline: List<T>, reported: List<T>) -> List<Drift> {
  compare(Meter { levels: baseline }, Meter { levels: reported })
}

fn sites<T: Settings + Copy>(baseline: List<T>, reported: List<T>) -> List<Drift> {
  compare(Site { radios: baseline }, Site { radios: reported })
}

fn rules(count: Size) -> List<Rule> {
  List.filled_by(count, i => Rule {
    action: "allow",
    hosts: Set.of(List<Text>.filled_by(20, k => "10.{k}.{i / 256}.{i % 256}")),
  })
}

fn one_gains(take rules: List<Rule>, host: Text) -> List<Rule> {
  var changed = rules
  changed[changed.size / 2].hosts.add(host)
  changed
}

fn digits(count: Size) -> List<Int> { List.filled_by(count, i => i % 10) }

fn radios(count: Size, level_count: Size) -> List<Radio> {
  List.filled_by(count, r => Radio {
    power: 10 * r,
    levels: List.filled_by(level_count, i => (i * i + 37 * r * i + r) % 1000),
  })
}

fn mirrored(radios: [Radio]) -> List<Radio> {
  radios.map(radio => Radio { ..radio, levels: radio.levels.reversed() })
}

fn first_power(radios: [Radio], power: Int) -> List<Radio> {
  [Radio { ..radios[0], power }] + radios[1..]
}
