// Settings as plain data. Every record is turned into these types before it's compared, so that one
// comparison, and one proof of it, serves records of every shape.

import error
import json

// How far a field may stray from its baseline. The cases after the first four also say how to
// match the field's list. They're only for declaring, and a Part or a Drift has just their
// `for_values`.
pub type Tolerance =
  | exact
  | within(u64)
  | spellings(List<Text>)
  | defaulted(Box<Defaulted>)  // Every Part has a Tolerance, so this case mustn't enlarge it.
  | named_by(List<Text>)
  | any_order
  | any_order_within(u64)
  | any_order_spellings(List<Text>)

// An optional field's tolerance, and what the field counts as while it's absent. The build refuses
// a default that's none, which stands for a value of any other kind.
pub data Defaulted { tolerance: Tolerance, default: Default? }

// This isn't a Value, since a Tolerance that held one could no longer be a Map's key.
pub type Default = integer(i128) | text(Text) | flag(Bool)

pub fn Default.of(take value: Value) -> Default? {
  match take value {
    :integer(n) => :integer(n)
    :text(text) => :text(text)
    :flag(is_set) => :flag(is_set)
    else => none
  }
}

pub fn Defaulted.as_value(self) -> Value? {
  match try @default {
    :integer(n) => :integer(n)
    :text(text) => :text(text)
    :flag(is_set) => :flag(is_set)
  }
}

pub fn Tolerance.default(self) -> Value? {
  if self is :defaulted(declared) { declared.as_value() } else { none }
}

// What two values that are both present are held to.
pub fn Tolerance.without_default(self) -> Tolerance {
  if self is :defaulted(declared) { declared.tolerance } else { self }
}

// What each value in the field is held to, however its list is matched.
pub fn Tolerance.for_values(self) -> Tolerance {
  match self {
    :exact | :named_by(_) | :any_order => :exact
    :within(margin) | :any_order_within(margin) => :within(margin)
    :spellings(accepted) | :any_order_spellings(accepted) => :spellings(accepted)
    :defaulted(declared) => :defaulted(declared)
  }
}

pub fn Tolerance.is_by_position(self) -> Bool {
  self is :exact | :within(_) | :spellings(_) | :defaulted(_)
}

pub type Value =
  | missing  // There's nothing at this place, as past the end of a list.
  | absent  // An optional that's none. One that's present is just the value that it holds.
  | holds_absent(Size)  // A present optional with none inside it, below this many `some`s.
  | integer(i128)
  | decimal(units: Int, places: Places)  // 1.50 is 150 units with 2 places.
  | float(F64)
  | float32(F32)  // It isn't widened, since a margin has to allow for an F32's coarser rounding.
  | text(Text)
  | flag(Bool)
  | duration(Duration)
  | moment(Moment)
  | group(Shape, Map<Step, Part>)

pub type Places = Int where 0 <= it <= 18

pub type Shape = record | list | unordered_list | map | set | case(Text)

// Says whether a group's parts go by their keys, so that their order doesn't matter.
pub fn Shape.is_unordered(self) -> Bool { self is :unordered_list | :map | :set }

// The way from a group to one of its parts. A part that has no name, as in a tuple, goes by its
// position, so the first is the field "0". A key is given as it prints, and so is what a Set's
// member or an unordered list's item goes by.
pub type Step = field(Text) | index(Size) | key(Text) | case_field(case: Text, name: Text)

pub data Part { value: Value, tolerance: Tolerance }

Tolerance is Shown {
  fn text(self) -> Text {
    match self {
      :exact => "exact"
      :within(margin) => "±{margin}"
      :spellings(accepted) => spellings_text(accepted)
      :defaulted(declared) => "{declared.tolerance}; default {@default() else Value.missing}"
      :named_by(fields) => "named by {fields.join(", ")}"
      :any_order => "exact, in any order"
      :any_order_within(margin) => "±{margin}, in any order"
      :any_order_spellings(accepted) => "{spellings_text(accepted)}, in any order"
    }
  }
}

fn spellings_text(accepted: [Text]) -> Text {
  "spellings {accepted.map(each => quoted(each)).join(", ")}"
}

// Text is quoted and escaped, so a device can't pass for `absent`, or add a line to a report.
Value is Shown {
  fn text(self) -> Text {
    match self {
      :missing => "missing"
      :absent => "absent"
      :holds_absent(depth) => "some(".repeat(depth) + "absent" + ")".repeat(depth)
      :integer(n) => "{n}"
      :decimal(units, places) => decimal_text(units, places)
      :float(x) => "{x}"
      :float32(x) => "{x}"
      :text(text) => quoted(text)
      :flag(is_set) => "{is_set}"
      :duration(duration) => "{duration}"
      :moment(moment) => "{moment}"
      :group(shape, parts) => group_text(shape, parts)
    }
  }
}

// JSON's escapes leave some line breaks, terminal controls and direction marks as they are.
fn quoted(text: Str) -> Text { error.printable(json.quote(text), Int.max_value()) }

fn decimal_text(units: Int, places: Places) -> Text {
  if places == 0 { return "{units}" }

  digits = "{i128(units).abs()}".pad_start(places + 1, '0')
  point = digits.size - places
  "{if units < 0 { "-" } else { "" }}{digits[..point]}.{digits[point..]}"
}

fn group_text(shape: Shape, parts: Map<Step, Part>) -> Text {
  var entries = List<Text>()
  for step, part in parts {
    entries.push(match step {
      :field(name) | :case_field(_, name) => "{name}: {part.value}"
      :index(_) => "{part.value}"
      :key(key) => if shape is :map { "{key}: {part.value}" } else { "{part.value}" }
    })
  }

  inside = entries.join(", ")
  match shape {
    :record | :map | :set => "\{{inside}}"
    :list | :unordered_list => "[{inside}]"
    :case(name) => if parts.is_empty() { case_text(name) } else { "{name}({inside})" }
  }
}

// Keys are matched by how they print, so a case mustn't print as an absent or a missing value does.
fn case_text(name: Text) -> Text {
  if name is "absent" | "missing" { ":{name}" } else { name }
}

// Writes a path as code would, as in `radios[1].power`.
pub fn path_text(steps: [Step]) -> Text {
  var path = ""
  for step in steps {
    match step {
      :field(name) => path.add(if path.is_empty() { name } else { ".{name}" })
      :index(index) => path.add("[{index}]")
      :key(key) => path.add("[{key}]")
      :case_field(case, name) => path.add(".{case}.{name}")
    }
  }

  path
}
