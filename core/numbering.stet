// Writes and reads the number that tells lookalikes apart. Of a group's entries that go by one key,
// the first has just that key, such as `item`, and the others have `item #2`, `item #3` and so on.

import ./values { Part, Step }

// The step to the entry that's `number`th, from 1, of those whose keys print as `text`.
pub fn numbered_key(text: Str, number: Int) -> Step {
  claim if number >= 1 and unnumbered(text) == text { is_named(result, text) }

  :key(if number == 1 { text } else { "{text} #{number}" })
}

pub spec fn is_named(step: Step, text: [u8]) -> Bool {
  step is :key(key) and unnumbered(key) == text
}

// A key's text, without its number. No key prints with such an ending by itself, as text is quoted.
pub fn unnumbered(key: [u8]) -> [u8] {
  at = key.find_last_where(byte => not byte.is_digit()) else return key
  if at > 0 and key[at - 1] == ' ' and key[at] == '#' { key[..at - 1] } else { key }
}

// The key's text, if this is the second entry to have it.
pub fn repeated_key(step: Step) -> Str? {
  :key(key) = step else return none
  key.strip_suffix(" #2")
}

pub fn has_lookalikes(part: Part) -> Bool {
  part.value is :group(shape, entries)
    and shape.is_unordered()
    and entries.any((step, _) => repeated_key(step) is not none)
}
