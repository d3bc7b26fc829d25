// Finds out what a caller's types hold and declare. All of this runs during the build.

part of tolerance

// A record's field or a variant's case, and what it declares.
internal data Field { name: Text, at: Place, declared: Tolerance }

fn fields_of<R: record of Settings>() -> List<Field> {
  var fields = List<Field>()
  for part in R {
    fields.push(Field { name: part.name, at: part.place, declared: part.note else :exact })
  }

  fields
}

fn cases_of<V: variant of Settings>() -> List<Field> {
  var cases = List<Field>()
  for case in V {
    cases.push(Field { name: case.name, at: case.place, declared: case.note else :exact })
  }

  cases
}

// What lets two values match though they don't print alike.
internal type Leeway = declared(Field) | map | set

fn leeway_in<T: Settings>(field: Field, edit seen: Set<Text>) -> Leeway? {
  if field.declared is :exact { T.find_leeway(edit seen) } else { :declared(field) }
}

fn leeway_in_wrapper<W: wrapper of Settings>(edit seen: Set<Text>) -> Leeway? {
  if not seen.add(W.facts.full_name) { return none }
  for _part<F> in W { return F.find_leeway(edit seen) }
  panic("a wrapper has one part")
}

fn leeway_in_fields<R: record of Settings>(edit seen: Set<Text>) -> Leeway? {
  if not seen.add(R.facts.full_name) { return none }
  fields = fields_of<R>()
  for part<F> in R {
    if leeway_in<F>(fields[part.index], edit seen) is some(found) { return found }
  }

  none
}

fn leeway_in_cases<V: variant of Settings>(edit seen: Set<Text>) -> Leeway? {
  if not seen.add(V.facts.full_name) { return none }
  cases = cases_of<V>()
  for case in V {
    for _part<F> in case {
      if leeway_in<F>(cases[case.index], edit seen) is some(found) { return found }
    }
  }

  none
}

fn contents_of<T: Settings>() -> Contents? {
  var seen = Set<Text>()
  T.contents(edit seen)
}

fn wrapped_contents<W: wrapper of Settings>(edit seen: Set<Text>) -> Contents? {
  if not seen.add(W.facts.full_name) { return none }
  for _part<F> in W { return F.contents(edit seen) }
  panic("a wrapper has one part")
}

// A tuple takes a tolerance if all of its parts do. Any other record's fields have their own.
fn record_contents<R: record of Settings>(edit seen: Set<Text>) -> Contents? {
  if not R.facts.is_tuple or R.facts.size == 0 { return :other }

  var kinds = Set<Contents>()
  for _part<F> in R {
    if F.contents(edit seen) is some(kind) { _ = kinds.add(kind) }
  }

  if kinds.size > 1 { :other } else { kinds.keys().first() }
}

fn find_map_or_set<T: Settings>() -> Bool {
  var seen = Set<Text>()
  T.leads_to_map_or_set(edit seen)
}

fn wraps_map_or_set<W: wrapper of Settings>(edit seen: Set<Text>) -> Bool {
  if not seen.add(W.facts.full_name) { return false }
  for _part<F> in W { return F.leads_to_map_or_set(edit seen) }
  panic("a wrapper has one part")
}
