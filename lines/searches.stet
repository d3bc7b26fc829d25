// Finds out what a caller's types hold and declare, during the build. There are two searches. An
// outline follows a field's type as far as its own tolerance reaches, and the search for leeway
// goes on into records and variants.

part of tolerance

// A type as plain data, with its wrappers left out.
internal type Outline =
  | numbers
  | text
  | optional(Outline)
  | list(Outline)
  | map(Outline)  // This is of its values.
  | set
  | tuple(List<Outline>)
  | record(fn(Str) -> NameFlaw?)  // Its fields are only searched if a list is named by them.
  | other
  | repeat  // A wrapper that's outlined already, as in a type that holds itself.

fn outline_of<T: Settings>() -> Outline {
  var seen = Set<Text>()
  T.outline(edit seen)
}

fn wrapper_outline<W: wrapper of Settings>(edit seen: Set<Text>) -> Outline {
  for _part<F> in W {
    if seen.add(W.facts.full_name) { return F.outline(edit seen) }
  }

  :repeat
}

fn record_outline<R: record of Settings>(edit seen: Set<Text>) -> Outline {
  if not R.facts.is_tuple { return :record(name_flaw<R>) }

  var parts = List<Outline>()
  for _part<F> in R { parts.push(F.outline(edit seen)) }
  if parts.is_empty() { :other } else { :tuple(parts) }
}

// What the values in a type are, or none if it holds only itself. A tuple takes a tolerance if all
// of its parts do, while a record's fields and a Set's members have their own.
fn Outline.contents(self) -> Contents? {
  match self {
    :numbers => :numbers
    :text => :text
    :optional(inside) | :list(inside) | :map(inside) => inside.contents()
    :tuple(parts) => {
      kinds = Set.of(parts.filter_map(part => part.contents()))
      if kinds.size > 1 { :other } else { kinds.keys().first() }
    }
    :set | :record(_) | :other => :other
    :repeat => none
  }
}

// The items of the list that a way to match one reaches.
fn Outline.list_items(self) -> Outline? {
  match self {
    :optional(inside) | :map(inside) => inside.list_items()
    :list(items) => items
    else => none
  }
}

// This is also true of an optional one.
fn Outline.is_map_or_set(self) -> Bool {
  if self is :optional(inside) { inside.is_map_or_set() } else { self is :map(_) | :set }
}

// A record's field or a variant's case, and what it declares.
internal data Field { name: Text, at: Place, declared: Tolerance }

fn fields_of<R: record of Settings>() -> List<Field> {
  var fields = List<Field>()
  for part in R {
    fields.push(Field { name: part.name, at: part.place, declared: part.note else :exact })
  }

  fields
}

fn cases_of<V: variant of Settings>() -> List<Field> {
  var cases = List<Field>()
  for case in V {
    cases.push(Field { name: case.name, at: case.place, declared: case.note else :exact })
  }

  cases
}

// What lets two values match though they don't print alike.
internal type Leeway = declared(Field) | map | set

fn leeway_in<T: Settings>(field: Field, edit seen: Set<Text>) -> Leeway? {
  if field.declared is :exact { T.find_leeway(edit seen) } else { :declared(field) }
}

fn leeway_in_wrapper<W: wrapper of Settings>(edit seen: Set<Text>) -> Leeway? {
  for _part<F> in W {
    if seen.add(W.facts.full_name) { return F.find_leeway(edit seen) }
  }

  none
}

fn leeway_in_fields<R: record of Settings>(edit seen: Set<Text>) -> Leeway? {
  if not seen.add(R.facts.full_name) { return none }
  fields = fields_of<R>()
  for part<F> in R {
    if leeway_in<F>(fields[part.index], edit seen) is some(found) { return found }
  }

  none
}

fn leeway_in_cases<V: variant of Settings>(edit seen: Set<Text>) -> Leeway? {
  if not seen.add(V.facts.full_name) { return none }
  cases = cases_of<V>()
  for case in V {
    for _part<F> in case {
      if leeway_in<F>(cases[case.index], edit seen) is some(found) { return found }
    }
  }

  none
}

// Why a field can't be part of an item's name.
internal type NameFlaw = unknown | skipped | has(Leeway)

fn name_flaw<R: record of Settings>(name: Str) -> NameFlaw? {
  fields = fields_of<R>()
  for part<F> in R {
    if part.name == name {
      var seen = Set<Text>()
      return :has(try leeway_in<F>(fields[part.index], edit seen))
    }
  }

  if R.facts.skipped.has(name) { :skipped } else { :unknown }
}
