// The built-in types that hold a single value.

part of tolerance

Int is Settings {
  fn outline(edit _seen: Set<Text>) -> Outline { :numbers }
  fn to_value(self, _tolerance: Tolerance) -> Value { :integer(self) }
  fn from_default(default: Default?) -> Int { held(Int.of(integer_in(default))) }
}

i8 is Settings {
  fn outline(edit _seen: Set<Text>) -> Outline { :numbers }
  fn to_value(self, _tolerance: Tolerance) -> Value { :integer(self) }
  fn from_default(default: Default?) -> i8 { held(i8.of(integer_in(default))) }
}

i16 is Settings {
  fn outline(edit _seen: Set<Text>) -> Outline { :numbers }
  fn to_value(self, _tolerance: Tolerance) -> Value { :integer(self) }
  fn from_default(default: Default?) -> i16 { held(i16.of(integer_in(default))) }
}

i32 is Settings {
  fn outline(edit _seen: Set<Text>) -> Outline { :numbers }
  fn to_value(self, _tolerance: Tolerance) -> Value { :integer(self) }
  fn from_default(default: Default?) -> i32 { held(i32.of(integer_in(default))) }
}

i128 is Settings {
  fn outline(edit _seen: Set<Text>) -> Outline { :numbers }
  fn to_value(self, _tolerance: Tolerance) -> Value { :integer(self) }
  fn from_default(default: Default?) -> i128 { integer_in(default) }
}

u8 is Settings {
  fn outline(edit _seen: Set<Text>) -> Outline { :numbers }
  fn to_value(self, _tolerance: Tolerance) -> Value { :integer(self) }
  fn from_default(default: Default?) -> u8 { held(u8.of(integer_in(default))) }
}

u16 is Settings {
  fn outline(edit _seen: Set<Text>) -> Outline { :numbers }
  fn to_value(self, _tolerance: Tolerance) -> Value { :integer(self) }
  fn from_default(default: Default?) -> u16 { held(u16.of(integer_in(default))) }
}

u32 is Settings {
  fn outline(edit _seen: Set<Text>) -> Outline { :numbers }
  fn to_value(self, _tolerance: Tolerance) -> Value { :integer(self) }
  fn from_default(default: Default?) -> u32 { held(u32.of(integer_in(default))) }
}

u64 is Settings {
  fn outline(edit _seen: Set<Text>) -> Outline { :numbers }
  fn to_value(self, _tolerance: Tolerance) -> Value { :integer(self) }
  fn from_default(default: Default?) -> u64 { held(u64.of(integer_in(default))) }
}

F64 is Settings {
  fn outline(edit _seen: Set<Text>) -> Outline { :numbers }
  fn to_value(self, _tolerance: Tolerance) -> Value { :float(self) }
}

F32 is Settings {
  fn outline(edit _seen: Set<Text>) -> Outline { :numbers }
  fn to_value(self, _tolerance: Tolerance) -> Value { :float32(self) }
}

Text is Settings {
  fn outline(edit _seen: Set<Text>) -> Outline { :text }
  fn to_value(self, _tolerance: Tolerance) -> Value { :text(self) }
  fn from_default(default: Default?) -> Text { text_in(default) }
}

Str is Settings {
  fn outline(edit _seen: Set<Text>) -> Outline { :text }
  fn to_value(self, _tolerance: Tolerance) -> Value { :text(self) }
  fn from_default(default: Default?) -> Str { text_in(default) }
}

Char is Settings {
  fn outline(edit _seen: Set<Text>) -> Outline { :text }
  fn to_value(self, _tolerance: Tolerance) -> Value { :text("{self}") }
  fn from_default(default: Default?) -> Char {
    [only] = text_in(default).char_list() else fail Misfit.ruled_out
    only
  }
}

Bool is Settings {
  fn to_value(self, _tolerance: Tolerance) -> Value { :flag(self) }
  fn from_default(default: Default?) -> Bool {
    some(:flag(is_set)) = default else fail Misfit.not_a("a Bool")
    is_set
  }
}

Duration is Settings {
  fn to_value(self, _tolerance: Tolerance) -> Value { :duration(self) }
}

Moment is Settings {
  fn to_value(self, _tolerance: Tolerance) -> Value { :moment(self) }
}
