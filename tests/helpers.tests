// What several of the tests' files need.

import random { Rng }
import tolerance { Settings, compare }

// The report, as it prints.
pub fn lines<R: record of Settings>(baseline: R, reported: R) -> List<Text> {
  compare(baseline, reported).map(drift => "{drift}")
}

// The report, with nothing left of the order that the unit's entries came in. A value that's shown
// whole prints them in that order, so this sorts its bytes too.
pub fn sorted_drifts<R: record of Settings>(
  baseline: R,
  reported: R,
) -> List<(Text, Text, List<u8>)> {
  compare(baseline, reported)
    .map(drift => (drift.path(), "{drift.baseline}", "{drift.reported}".bytes.sorted()))
    .sorted()
}

pub fn shuffled<T: Copy>(edit rng: Rng, items: [T]) -> List<T> {
  var result = copy items
  rng.shuffle(edit result)
  result
}
