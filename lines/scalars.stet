// The built-in types that hold a single value.

part of tolerance

Int is Settings {
  contents = :numbers
  fn to_value(self, _tolerance: Tolerance) -> Value { :integer(self) }
}

i8 is Settings {
  contents = :numbers
  fn to_value(self, _tolerance: Tolerance) -> Value { :integer(self) }
}

i16 is Settings {
  contents = :numbers
  fn to_value(self, _tolerance: Tolerance) -> Value { :integer(self) }
}

i32 is Settings {
  contents = :numbers
  fn to_value(self, _tolerance: Tolerance) -> Value { :integer(self) }
}

i128 is Settings {
  contents = :numbers
  fn to_value(self, _tolerance: Tolerance) -> Value { :integer(self) }
}

u8 is Settings {
  contents = :numbers
  fn to_value(self, _tolerance: Tolerance) -> Value { :integer(self) }
}

u16 is Settings {
  contents = :numbers
  fn to_value(self, _tolerance: Tolerance) -> Value { :integer(self) }
}

u32 is Settings {
  contents = :numbers
  fn to_value(self, _tolerance: Tolerance) -> Value { :integer(self) }
}

u64 is Settings {
  contents = :numbers
  fn to_value(self, _tolerance: Tolerance) -> Value { :integer(self) }
}

F64 is Settings {
  contents = :numbers
  fn to_value(self, _tolerance: Tolerance) -> Value { :float(self) }
}

F32 is Settings {
  contents = :numbers
  fn to_value(self, _tolerance: Tolerance) -> Value { :float32(self) }
}

Text is Settings {
  contents = :text
  fn to_value(self, _tolerance: Tolerance) -> Value { :text(self) }
}

Str is Settings {
  contents = :text
  fn to_value(self, _tolerance: Tolerance) -> Value { :text(self) }
}

Char is Settings {
  contents = :text
  fn to_value(self, _tolerance: Tolerance) -> Value { :text("{self}") }
}

Bool is Settings {
  fn to_value(self, _tolerance: Tolerance) -> Value { :flag(self) }
}

Duration is Settings {
  fn to_value(self, _tolerance: Tolerance) -> Value { :duration(self) }
}

Moment is Settings {
  fn to_value(self, _tolerance: Tolerance) -> Value { :moment(self) }
}
