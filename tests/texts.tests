// Texts and Chars, with and without spellings.

import tolerance { Settings, Value, compare }

data Exact<T> { value: T }
data Spelled<T> { value: T }
Spelled<T: Settings> is Settings { value as :spellings(["on", "ON", "y", "Y"]) }

// Each of these would match another if text were trimmed, folded, normalized or read as a number.
const similar_texts: List<Text> = [
  "",
  " ",
  "\n",
  "\u{0}",
  "on",
  "on ",
  " on",
  "on\n",
  "on\u{0}",
  "On",
  "ON",
  "o n",
  "1",
  "01",
  "1.0",
  "\u{e9}",
  "e\u{301}",
]

fn changes<T: Settings + Copy>(a: T, b: T) -> List<(Value, Value)> {
  compare(Exact<T> { value: a }, Exact<T> { value: b })
    .map(drift => (drift.baseline, drift.reported))
}

fn is_accepted<T: Settings + Copy>(a: T, b: T) -> Bool {
  compare(Spelled<T> { value: a }, Spelled<T> { value: b }).is_empty()
}

data Tag { label: Text }

Tag is Shown {
  fn text(self) -> Text { @label }
}

Tag is FromText {
  fn read(text: Str) -> Tag? { Tag { label: text } }
}

fn expect_byte_for_byte(a: Text, b: Text) {
  expected: List<(Value, Value)> = if a == b { [] } else { [(:text(a), :text(b))] }
  expect changes<Text>(a, b) == expected and changes<Str>(a, b) == expected
  expect changes(Tag { label: a }, Tag { label: b }) == expected

  are_listed = [a, b].all(text => text is "on" | "ON" | "y" | "Y")
  expect is_accepted<Text>(a, b) == (a == b or are_listed)
  expect is_accepted<Str>(a, b) == (a == b or are_listed)
}

test "texts that are nearly the same are told apart, and reported as they are" {
  for a in similar_texts {
    for b in similar_texts { expect_byte_for_byte(a, b) }
  }
}

test "any texts are compared byte for byte" (a: Text, b: Text) {
  expect_byte_for_byte(a, b)
  expect_byte_for_byte(a, a + b)
}

test "a long text is compared to its end" {
  start = "a".repeat(100_000)
  expect_byte_for_byte(start + "1", start + "2")
}

test "a Char is compared as the text of that one character" {
  chars: List<Char> = [' ', '\t', 'y', 'Y', 'n', 'N']
  (a, b) = (each(chars), each(chars))
  expect changes(a, b) == changes<Text>("{a}", "{b}")
  expect is_accepted(a, b) == is_accepted<Text>("{a}", "{b}")
}
