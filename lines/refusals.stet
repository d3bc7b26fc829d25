// Refuses to build a program that declares a tolerance where it can't apply, such as a margin on
// text or in a Map's key. That field would otherwise be compared exactly, and nothing would say so.
// Every refusal's words are here, and searches.stet finds out what they rest on.

part of tolerance

// These are worked out by the build, for each type whose code names them.
const are_fields_checked<R: record of Settings>: Bool = check_fields<R>()
const are_cases_checked<V: variant of Settings>: Bool = check_cases<V>()
const is_key_checked<K: Settings>: Bool = check_key<K>()

fn Field.refuse(self, problem: Str) { fail Refused { message: "`{@name}` {problem}.", at: @at } }

fn check_fields<R: record of Settings>() -> Bool {
  fields = fields_of<R>()
  for part<F> in R { check_fit<F>(fields[part.index]) }

  true
}

fn check_cases<V: variant of Settings>() -> Bool {
  cases = cases_of<V>()
  for case in V {
    field = cases[case.index]

    // A case that holds nothing is like a Bool, which can only be exact.
    if case.size == 0 { check_fit<Bool>(field) }
    for _part<F> in case { check_fit<F>(field) }
  }

  true
}

fn check_fit<T: Settings>(field: Field) {
  if field.declared is :exact { return }
  if field.declared is :defaulted(declared) { check_default<T>(field, declared) }
  check_tolerance(Field { ..field, declared: field.declared.without_default() }, outline_of<T>())
}

fn check_default<T: Settings>(field: Field, declared: Defaulted) {
  if declared.tolerance is :defaulted(_) { field.refuse("has two defaults") }
  if outline_of<T>() is not :optional(_) { field.refuse("has a default, but it isn't optional") }

  default = declared.as_value() else Value.missing
  _ = T.from_default(declared.default) catch misfit {
    field.refuse(match misfit {
      :not_single => "has a default, but it doesn't hold an integer, a text or a Bool"
      :not_a(kind) => "holds {kind}, but its default isn't one"
      :ruled_out => "can't hold its default, {default}"
      :prints_as(text) => "has the default {default}, which has to be written as {Value.text(text)}"
    })
  }
}

fn check_tolerance(field: Field, outline: Outline) {
  if not field.declared.is_by_position() { check_list(field, outline) }

  tolerance = field.declared.for_values()
  if tolerance is :within(_) and outline.contents() != :numbers {
    field.refuse("has a margin, which is only for numbers")
  }

  if tolerance is :spellings(_) and outline.contents() != :text {
    field.refuse("has spellings, which are only for text")
  }
}

fn check_list(field: Field, outline: Outline) {
  way = if field.declared is :named_by(_) { "by name" } else { "in any order" }
  items = outline.list_items() else return field.refuse("is matched {way}, but it reaches no list")
  if field.declared is :named_by(names) { check_names(field, names, items) }
}

fn check_names(list: Field, names: [Text], items: Outline) {
  if names.is_empty() { list.refuse("is matched by name, but no field is given") }
  :record(find_flaw) = items else return list.refuse(
    "is matched by name, but its items aren't records that are compared field by field"
  )

  for name in names {
    problem: Text = match find_flaw(name) else continue {
      :unknown => "isn't a field of its items"
      :skipped => "is skipped"
      :has(leeway) => "has {leeway}"
    }

    list.refuse("is named by `{name}`, which {problem}")
  }
}

// A key is its entry's name. If it could stray, `compare` would have to guess which one was meant.
fn check_key<K: Settings>() -> Bool {
  var seen = Set<Text>()

  // Stet has no key with a Map or a Set.
  :declared(field) = K.find_leeway(edit seen) else return true
  problem: Text = match field.declared {
    :defaulted(_) => "a default, and `{field.name}` declares one"
    :within(_) | :spellings(_) => "a tolerance, and `{field.name}` declares one"
    else => "{matched_list}, and `{field.name}` is one"
  }

  fail Refused { message: "A Map's key can't have {problem}.", at: field.at }
}

const matched_list = "a list that's matched by name or in any order"

Leeway is Shown {
  fn text(self) -> Text {
    match self {
      :map => "a Map"
      :set => "a Set"
      :declared(field) => match field.declared {
        :within(_) => "a margin, on `{field.name}`"
        :spellings(_) => "spellings, on `{field.name}`"
        :defaulted(_) => "a default, on `{field.name}`"
        else => "{matched_list}, `{field.name}`"
      }
    }
  }
}
