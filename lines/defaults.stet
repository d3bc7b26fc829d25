// Refuses to build a program that declares a default which its field could never hold.

part of tolerance

// Tries a default by making a value of it, so that a type's own range and `where` are what decide.
// It's apart from Settings so that a record only has to lend its fields for reading.
internal trait Defaultable builds {
  // Fails unless this type is an optional that can hold `default`.
  try_default(_default: Default?) fails Misfit uses nothing { fail Misfit.not_optional }

  from_default(_default: Default?) -> Self fails Misfit uses nothing { fail Misfit.not_single }
}

internal type Misfit = not_optional | not_single | not_a(Text) | ruled_out | prints_as(Text)

fn check_default<T: Settings>(field: Field, declared: Defaulted) {
  if declared.tolerance is :defaulted(_) { field.refuse("has two defaults") }

  default = declared.as_value() else Value.missing
  T.try_default(declared.default) catch misfit {
    field.refuse(match misfit {
      :not_optional => "has a default, but it isn't optional"
      :not_single => "has a default, but it doesn't hold an integer, a text or a Bool"
      :not_a(kind) => "holds {kind}, but its default isn't one"
      :ruled_out => "can't hold its default, {default}"
      :prints_as(text) => "has the default {default}, which has to be written as {Value.text(text)}"
    })
  }
}

Optional<T: Defaultable> is Defaultable {
  fn try_default(default: Default?) { _ = T.from_default(default) }
}

// These blocks are in the same order as those for Settings, so that each type gets the same one.
every Decimal is Defaultable {}

every wrapper of Defaultable is Defaultable {
  fn try_default(default: Default?) {
    for _part<F> in Self { F.try_default(default) }
  }

  fn from_default(default: Default?) -> Self {
    (Self { for _part<F> => F.from_default(default) }) catch Unmet(_) { fail Misfit.ruled_out }
  }
}

every FromText is Defaultable {
  fn from_default(default: Default?) -> Self {
    value = held(Self.read(text_in(default)))
    if "{value}" != text_in(default) { fail Misfit.prints_as("{value}") }
    value
  }
}

every other type is Defaultable {}

Int is Defaultable {
  fn from_default(default: Default?) -> Int { held(Int.of(integer_in(default))) }
}

i8 is Defaultable {
  fn from_default(default: Default?) -> i8 { held(i8.of(integer_in(default))) }
}

i16 is Defaultable {
  fn from_default(default: Default?) -> i16 { held(i16.of(integer_in(default))) }
}

i32 is Defaultable {
  fn from_default(default: Default?) -> i32 { held(i32.of(integer_in(default))) }
}

i128 is Defaultable {
  fn from_default(default: Default?) -> i128 { integer_in(default) }
}

u8 is Defaultable {
  fn from_default(default: Default?) -> u8 { held(u8.of(integer_in(default))) }
}

u16 is Defaultable {
  fn from_default(default: Default?) -> u16 { held(u16.of(integer_in(default))) }
}

u32 is Defaultable {
  fn from_default(default: Default?) -> u32 { held(u32.of(integer_in(default))) }
}

u64 is Defaultable {
  fn from_default(default: Default?) -> u64 { held(u64.of(integer_in(default))) }
}

Text is Defaultable {
  fn from_default(default: Default?) -> Text { text_in(default) }
}

Str is Defaultable {
  fn from_default(default: Default?) -> Str { text_in(default) }
}

Char is Defaultable {
  fn from_default(default: Default?) -> Char {
    [only] = text_in(default).char_list() else fail Misfit.ruled_out
    only
  }
}

Bool is Defaultable {
  fn from_default(default: Default?) -> Bool {
    some(:flag(is_set)) = default else fail Misfit.not_a("a Bool")
    is_set
  }
}

fn integer_in(default: Default?) -> i128 {
  some(:integer(n)) = default else fail Misfit.not_a("an integer")
  n
}

fn text_in(default: Default?) -> Str {
  some(:text(text)) = default else fail Misfit.not_a("a text")
  text
}

fn held<T>(take value: T?) -> T { value else fail Misfit.ruled_out }
