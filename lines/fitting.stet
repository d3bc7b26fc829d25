// Refuses to build a program that declares a tolerance where it can't apply, such as a margin on
// text or in a Map's key. That field would otherwise be compared exactly, and nothing would say so.

part of tolerance

// These are worked out by the build, for each type whose code names them.
const are_fields_checked<R: record of Settings>: Bool = check_fields<R>()
const are_cases_checked<V: variant of Settings>: Bool = check_cases<V>()
const is_key_checked<K: Settings>: Bool = check_key<K>()

// A record's field or a variant's case, and what it declares.
internal data Field { name: Text, at: Place, declared: Tolerance }

fn Field.refuse(self, problem: Str) { fail Refused { message: "`{@name}` {problem}.", at: @at } }

fn Field.refuse_no_list(self) {
  way = if @declared is :named_by(_) { "by name" } else { "in any order" }
  @refuse("is matched {way}, but it reaches no list")
}

fn check_fields<R: record of Settings>() -> Bool {
  for part<F> in R {
    check_fit<F>(Field { name: part.name, at: part.place, declared: part.note else :exact })
  }

  true
}

fn check_cases<V: variant of Settings>() -> Bool {
  for case in V {
    field = Field { name: case.name, at: case.place, declared: case.note else :exact }

    // A case that holds nothing is like a Bool, which can only be exact.
    if case.size == 0 { check_fit<Bool>(field) }
    for _part<F> in case { check_fit<F>(field) }
  }

  true
}

fn check_fit<T: Settings>(field: Field) {
  if field.declared is :defaulted(declared) { check_default<T>(field, declared) }
  check_tolerance<T>(Field { ..field, declared: field.declared.without_default() })
}

fn check_tolerance<T: Settings>(field: Field) {
  var seen = Set<Text>()
  if not field.declared.is_by_position() { T.check_list(field, edit seen) }

  tolerance = field.declared.for_values()
  if tolerance is :within(_) and contents_of<T>() != :numbers {
    field.refuse("has a margin, which is only for numbers")
  }

  if tolerance is :spellings(_) and contents_of<T>() != :text {
    field.refuse("has spellings, which are only for text")
  }
}

// A key is its entry's name. If it could stray, `compare` would have to guess which one was meant.
fn check_key<K: Settings>() -> Bool {
  var seen = Set<Text>()

  // Stet has no key with a Map or a Set.
  :declared(field) = K.find_leeway(edit seen) else return true
  problem: Text = match field.declared {
    :defaulted(_) => "a default, and `{field.name}` declares one"
    :within(_) | :spellings(_) => "a tolerance, and `{field.name}` declares one"
    else => "{matched_list}, and `{field.name}` is one"
  }

  fail Refused { message: "A Map's key can't have {problem}.", at: field.at }
}

const matched_list = "a list that's matched by name or in any order"

const not_records =
  "is matched by name, but its items aren't records that are compared field by field"

fn check_items<T: Settings>(list: Field) {
  :named_by(names) = list.declared else return
  if names.is_empty() { list.refuse("is matched by name, but no field is given") }
  T.check_names(list, names)
}

fn check_name_fields<R: record of Settings>(list: Field, names: [Text]) {
  if R.facts.is_tuple { list.refuse(not_records) }
  for name in names {
    if name_problem<R>(name) is some(problem) {
      list.refuse("is named by `{name}`, which {problem}")
    }
  }
}

fn name_problem<R: record of Settings>(name: Str) -> Text? {
  for part<F> in R {
    if part.name == name {
      var seen = Set<Text>()
      field = Field { name: part.name, at: part.place, declared: part.note else :exact }
      return "has {try leeway_in<F>(field, edit seen)}"
    }
  }

  if R.facts.skipped.has(name) { "is skipped" } else { "isn't a field of its items" }
}

// What lets two values match though they don't print alike.
internal type Leeway = declared(Field) | map | set

Leeway is Shown {
  fn text(self) -> Text {
    match self {
      :map => "a Map"
      :set => "a Set"
      :declared(field) => match field.declared {
        :within(_) => "a margin, on `{field.name}`"
        :spellings(_) => "spellings, on `{field.name}`"
        :defaulted(_) => "a default, on `{field.name}`"
        else => "{matched_list}, `{field.name}`"
      }
    }
  }
}

fn leeway_in<T: Settings>(field: Field, edit seen: Set<Text>) -> Leeway? {
  if field.declared is :exact { T.find_leeway(edit seen) } else { :declared(field) }
}

fn leeway_in_wrapper<W: wrapper of Settings>(edit seen: Set<Text>) -> Leeway? {
  if not seen.add(W.facts.full_name) { return none }
  for _part<F> in W { return F.find_leeway(edit seen) }
  panic("a wrapper has one part")
}

fn leeway_in_fields<R: record of Settings>(edit seen: Set<Text>) -> Leeway? {
  if not seen.add(R.facts.full_name) { return none }
  for part<F> in R {
    field = Field { name: part.name, at: part.place, declared: part.note else :exact }
    if leeway_in<F>(field, edit seen) is some(found) { return found }
  }

  none
}

fn leeway_in_cases<V: variant of Settings>(edit seen: Set<Text>) -> Leeway? {
  if not seen.add(V.facts.full_name) { return none }
  for case in V {
    field = Field { name: case.name, at: case.place, declared: case.note else :exact }
    for _part<F> in case {
      if leeway_in<F>(field, edit seen) is some(found) { return found }
    }
  }

  none
}

fn contents_of<T: Settings>() -> Contents? {
  var seen = Set<Text>()
  T.contents(edit seen)
}

fn wrapped_contents<W: wrapper of Settings>(edit seen: Set<Text>) -> Contents? {
  if not seen.add(W.facts.full_name) { return none }
  for _part<F> in W { return F.contents(edit seen) }
  panic("a wrapper has one part")
}

// A tuple takes a tolerance if all of its parts do. Any other record's fields have their own.
fn record_contents<R: record of Settings>(edit seen: Set<Text>) -> Contents? {
  if not R.facts.is_tuple or R.facts.size == 0 { return :other }

  var kinds = Set<Contents>()
  for _part<F> in R {
    if F.contents(edit seen) is some(kind) { _ = kinds.add(kind) }
  }

  if kinds.size > 1 { :other } else { kinds.keys().first() }
}
