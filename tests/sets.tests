// Sets whose members declare tolerances of their own.

import tolerance { Settings, compare }

data Radio { channel: u8, power: Int }
Radio is Settings { power as :within(2) }

data Unit<T: Key> { radios: Set<T> }

fn unit<T: Key + Copy>(members: [T]) -> Unit<T> { Unit<T> { radios: Set.of(members) } }

fn radio(channel: u8, power: Int) -> Radio { Radio { channel, power } }

fn lines(baseline: [Radio], reported: [Radio]) -> List<Text> {
  compare(unit<Radio>(baseline), unit<Radio>(reported)).map(drift => "{drift}")
}

test "a member's field is held to its own margin" {
  expect lines([radio(6, 20)], [radio(6, 22)]).is_empty()
  expect lines([radio(6, 20)], [radio(6, 23)])
    == ["radios[\{channel: 6}].power: baseline 20, reported 23 (±2)"]
}
