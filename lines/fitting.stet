// Refuses to build a program that declares a tolerance where it can't apply, such as a margin on
// text or in a Map's key. That field would otherwise be compared exactly, and nothing would say so.

part of tolerance

// These are worked out by the build, for each type whose code names them.
const are_fields_checked<R: record of Settings>: Bool = check_fields<R>()
const are_cases_checked<V: variant of Settings>: Bool = check_cases<V>()
const is_key_checked<K: Settings>: Bool = check_key<K>()

// A record's field or a variant's case, and what it declares.
internal data Field { name: Str, at: Place, declared: Tolerance }

fn Field.refuse(self, problem: Str) { fail Refused { message: "`{@name}` {problem}.", at: @at } }

fn check_fields<R: record of Settings>() -> Bool {
  for part<F> in R {
    check_fit<F>(Field { name: part.name, at: part.place, declared: part.note else :exact })
  }

  true
}

fn check_cases<V: variant of Settings>() -> Bool {
  for case in V {
    field = Field { name: case.name, at: case.place, declared: case.note else :exact }

    // A case that holds nothing is like a Bool, which can only be exact.
    if case.size == 0 { check_fit<Bool>(field) }
    for _part<F> in case { check_fit<F>(field) }
  }

  true
}

fn check_fit<T: Settings>(field: Field) {
  if not field.declared.is_by_position() { T.check_list(field) }

  tolerance = field.declared.for_values()
  if tolerance is :within(_) and T.contents is not :numbers {
    field.refuse("has a margin, which is only for numbers")
  }

  if tolerance is :spellings(_) and T.contents is not :text {
    field.refuse("has spellings, which are only for text")
  }
}

// A key is its entry's name. If it could stray, `compare` would have to guess which one was meant.
fn check_key<K: Settings>() -> Bool {
  var seen = Set<Text>()
  K.check_in_key(edit seen)
  true
}

fn check_key_wrapper<W: wrapper of Settings>(edit seen: Set<Text>) {
  if not seen.add(W.facts.full_name) { return }
  for _part<F> in W { F.check_in_key(edit seen) }
}

fn check_key_fields<R: record of Settings>(edit seen: Set<Text>) {
  if not seen.add(R.facts.full_name) { return }
  for part<F> in R {
    check_exact(part.name, part.place, part.note else :exact)
    F.check_in_key(edit seen)
  }
}

fn check_key_cases<V: variant of Settings>(edit seen: Set<Text>) {
  if not seen.add(V.facts.full_name) { return }
  for case in V {
    check_exact(case.name, case.place, case.note else :exact)
    for _part<F> in case { F.check_in_key(edit seen) }
  }
}

fn check_exact(name: Str, at: Place, tolerance: Tolerance) {
  if not tolerance.is_by_position() {
    message =
      "A Map's key can't have a list that's matched by name or in any order, and `{name}` is one."
    fail Refused { message, at }
  }

  if tolerance is not :exact {
    fail Refused { message: "A Map's key can't have a tolerance, and `{name}` declares one.", at }
  }
}

fn wrapped_contents<W: wrapper of Settings>() -> Contents {
  for _part<F> in W { return F.contents }
  panic("a wrapper has one part")
}

// A tuple takes a tolerance if all of its parts do. Any other record's fields have their own.
fn record_contents<R: record of Settings>() -> Contents {
  if R.facts.is_tuple {
    var kinds = Set<Contents>()
    for _part<F> in R { _ = kinds.add(F.contents) }
    if kinds.keys() is [only] { return only }
  }

  :other
}
