// Makes a field's value from its default, to find out whether the field could ever hold that.

part of tolerance

internal type Misfit = not_single | not_a(Text) | ruled_out | prints_as(Text)

// Builds a wrapper around a default. It's apart from Settings so that a record only has to lend its
// fields for reading. Whoever asks this of a wrapper has to be able to name it. So Settings doesn't
// bring it, and its block for wrappers asks instead, which a private type's own line answers.
internal trait Wrapper builds {
  around_default(default: Default?) -> Self fails Misfit uses nothing
}

every wrapper of Wrapped is Wrapper {
  fn around_default(default: Default?) -> Self {
    (Self { for _part<F> => F.as_part(default) }) catch Unmet(_) { fail Misfit.ruled_out }
  }
}

every other Settings is Wrapper {
  fn around_default(default: Default?) -> Self { Self.from_default(default) }
}

// What a wrapper may hold. A type that has a line may be private, so it's built through that line.
// Any other goes straight to Wrapper, or the base of a `distinct Int where …` couldn't be built.
internal trait Wrapped { as_part(default: Default?) -> Self fails Misfit uses nothing }

every Settings is Wrapped {
  fn as_part(default: Default?) -> Self { Self.from_default(default) }
}

every other Wrapper is Wrapped {
  fn as_part(default: Default?) -> Self { Self.around_default(default) }
}

fn integer_in(default: Default?) -> i128 {
  some(:integer(n)) = default else fail Misfit.not_a("an integer")
  n
}

fn text_in(default: Default?) -> Str {
  some(:text(text)) = default else fail Misfit.not_a("a text")
  text
}

fn held<T>(take value: T?) -> T { value else fail Misfit.ruled_out }
