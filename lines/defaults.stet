// Makes a field's value from its default, to find out whether the field could ever hold that.

part of tolerance

internal type Misfit = not_single | not_a(Text) | ruled_out | prints_as(Text)

// Builds a wrapper around a default, which tests its `where`. It's apart from Settings so that a
// record only has to lend its fields for reading. Whoever asks this of a wrapper has to be able to
// name it. So Settings doesn't bring it, and its block for wrappers asks instead, which a private
// type's own line answers.
internal trait WrapsDefault builds {
  around_default(default: Default?) -> Self fails Misfit uses nothing
}

every wrapper of MadeFromDefault is WrapsDefault {
  fn around_default(default: Default?) -> Self {
    (Self { for _part<F> => F.made_from(default) }) catch Unmet(_) { fail Misfit.ruled_out }
  }
}

every other Settings is WrapsDefault {
  fn around_default(default: Default?) -> Self { Self.from_default(default) }
}

// Makes what's inside a wrapper from a default. A type that has a line may be private, so it's made
// through that line. Any other goes straight to WrapsDefault, or the base of a
// `distinct Int where …` couldn't be made. test/wrappers.sh has both kinds, which is why there are
// two traits.
internal trait MadeFromDefault {
  made_from(default: Default?) -> Self fails Misfit uses nothing
}

every Settings is MadeFromDefault {
  fn made_from(default: Default?) -> Self { Self.from_default(default) }
}

every other WrapsDefault is MadeFromDefault {
  fn made_from(default: Default?) -> Self { Self.around_default(default) }
}

fn integer_in(default: Default?) -> i128 {
  some(:integer(n)) = default else fail Misfit.not_a("an integer")
  n
}

fn text_in(default: Default?) -> Str {
  some(:text(text)) = default else fail Misfit.not_a("a text")
  text
}

fn held<T>(take value: T?) -> T { value else fail Misfit.ruled_out }
