// The built-in types that hold other values. Each passes its field's tolerance on to those.

part of tolerance

Optional<T: Settings> is Settings {
  fn outline(edit seen: Set<Text>) -> Outline { :optional(T.outline(edit seen)) }
  fn find_leeway(edit seen: Set<Text>) -> Leeway? { T.find_leeway(edit seen) }

  fn from_default(default: Default?) -> Self {
    if outline_of<T>() is :optional(_) { fail Misfit.not_single }
    some(T.from_default(default))
  }

  fn to_value(self, tolerance: Tolerance) -> Value {
    claim (result is :absent) == (self is none)

    held = self else return :absent
    present(held.to_value(tolerance))
  }

  fn exact_parts(self) -> Value {
    held = self else return :absent
    present(held.exact_parts())
  }
}

fn present(take held: Value) -> Value {
  match take held {
    :absent => :holds_absent(1)
    :holds_absent(depth) => :holds_absent(depth + 1)
    value => value
  }
}

List<T: Settings> is Settings {
  fn outline(edit seen: Set<Text>) -> Outline { :list(T.outline(edit seen)) }
  fn find_leeway(edit seen: Set<Text>) -> Leeway? { T.find_leeway(edit seen) }
  fn to_value(self, tolerance: Tolerance) -> Value { list_value(self, tolerance) }
  fn exact_parts(self) -> Value { exact_items(self) }
}

Slice<T: Settings> is Settings {
  fn outline(edit seen: Set<Text>) -> Outline { :list(T.outline(edit seen)) }
  fn find_leeway(edit seen: Set<Text>) -> Leeway? { T.find_leeway(edit seen) }
  fn to_value(self, tolerance: Tolerance) -> Value { list_value(self, tolerance) }
  fn exact_parts(self) -> Value { exact_items(self) }
}

Array<T: Settings, n> is Settings {
  fn outline(edit seen: Set<Text>) -> Outline { :list(T.outline(edit seen)) }
  fn find_leeway(edit seen: Set<Text>) -> Leeway? { T.find_leeway(edit seen) }
  fn to_value(self, tolerance: Tolerance) -> Value { list_value(self, tolerance) }
  fn exact_parts(self) -> Value { exact_items(self) }
}

Map<K: Settings + Key, V: Settings> is Settings {
  fn outline(edit seen: Set<Text>) -> Outline { :map(V.outline(edit seen)) }
  fn find_leeway(edit _seen: Set<Text>) -> Leeway? { :map }
  fn to_value(self, tolerance: Tolerance) -> Value {
    _ = is_key_checked<K>
    var parts = Map<Step, Part>(), counts = Map<Text, Int>()
    for key, value in self {
      add_entry("{key.to_value(:exact)}", to_part(value, tolerance), edit parts, edit counts)
    }

    :group(:map, parts)
  }
}

// A member goes by the parts of it that have to be exact, so that the rest may stray.
Set<T: Settings + Key> is Settings {
  fn outline(edit _seen: Set<Text>) -> Outline { :set }
  fn find_leeway(edit _seen: Set<Text>) -> Leeway? { :set }
  fn to_value(self, _tolerance: Tolerance) -> Value {
    var parts = Map<Step, Part>(), counts = Map<Text, Int>()
    for member in self {
      add_entry("{member.exact_parts()}", to_part(member, :exact), edit parts, edit counts)
    }

    :group(:set, parts)
  }
}

// Keys that print alike are numbered, so that none is lost. `counts` has only those that repeat.
fn add_entry(
  take key: Text,
  take part: Part,
  edit parts: Map<Step, Part>,
  edit counts: Map<Text, Int>,
) {
  claim parts.size == old parts.size + 1
  claim identical(parts.entry_list()[old parts.size].value, part)
  claim every i, entry in (old parts).entry_list() { identical(parts.entry_list()[i], entry) }

  var step = Step.key(key)
  if parts.has(step) and step is :key(text) {
    edit count = counts.get_or_insert(text, 1)
    count += 1
    step = numbering.numbered_key(text, count)
    if parts.has(step) { panic("no key prints with a number by itself") }
  }

  parts[step] = part
}

fn list_value(items: [any Settings], tolerance: Tolerance) -> Value {
  if tolerance.is_by_position() { by_position(items, tolerance) } else { by_key(items, tolerance) }
}

fn by_position(items: [any Settings], tolerance: Tolerance) -> Value {
  // Every item is there, at its own position, and nothing else is.
  claim result is :group(:list, listed)
    and (every i in 0..items.size {
      listed.get(:index(i)) is some(part) and identical(part, to_part(items[i], tolerance))
    })
    and (every step, _ in listed { step is :index(i) and i < items.size })

  var parts = Map<Step, Part>()
  for index, item in items { parts[:index(index)] = to_part(item, tolerance) }
  :group(:list, parts)
}
