// The built-in types that hold other values. Each passes its field's tolerance on to those.

part of tolerance

Optional<T: Settings> is Settings {
  contents = T.contents
  fn check_in_key(edit seen: Set<Text>) { T.check_in_key(edit seen) }
  fn to_value(self, tolerance: Tolerance) -> Value {
    claim (result is :absent) == (self is none)

    held = self else return :absent
    match held.to_value(tolerance) {
      :absent => :holds_absent(1)
      :holds_absent(depth) => :holds_absent(depth + 1)
      value => value
    }
  }
}

List<T: Settings> is Settings {
  contents = T.contents
  fn check_in_key(edit seen: Set<Text>) { T.check_in_key(edit seen) }
  fn to_value(self, tolerance: Tolerance) -> Value { list_value(self, tolerance) }
}

Slice<T: Settings> is Settings {
  contents = T.contents
  fn check_in_key(edit seen: Set<Text>) { T.check_in_key(edit seen) }
  fn to_value(self, tolerance: Tolerance) -> Value { list_value(self, tolerance) }
}

Array<T: Settings, n> is Settings {
  contents = T.contents
  fn check_in_key(edit seen: Set<Text>) { T.check_in_key(edit seen) }
  fn to_value(self, tolerance: Tolerance) -> Value { list_value(self, tolerance) }
}

Map<K: Settings + Key, V: Settings> is Settings {
  contents = V.contents
  fn to_value(self, tolerance: Tolerance) -> Value {
    _ = is_key_checked<K>
    var parts = Map<Step, Part>(), seen = Map<Text, Int>()
    for key, value in self {
      parts[key_step(key.to_value(:exact), edit seen)] = to_part(value, tolerance)
    }

    :group(:map, parts)
  }
}

// A member goes by the parts of it that have to be exact, so that the rest may stray.
Set<T: Settings + Key> is Settings {
  fn to_value(self, _tolerance: Tolerance) -> Value {
    var parts = Map<Step, Part>(), seen = Map<Text, Int>()
    for member in self {
      part = to_part(member, :exact)
      step = key_step(values.exact_parts(part.value), edit seen)
      parts[step] = part
    }

    :group(:set, parts)
  }
}

// Keys that print alike are numbered, so that none is lost.
fn key_step(key: Value, edit seen: Map<Text, Int>) -> Step {
  text = "{key}"
  edit count = seen.get_or_insert(text, 0)
  count += 1
  pairing.numbered_key(text, count)
}

fn list_value(items: [any Settings], tolerance: Tolerance) -> Value {
  // Every item is there, at its own position, and nothing else is.
  claim result is :group(:list, listed)
    and (every i in 0..items.size {
      listed.get(:index(i)) is some(part) and identical(part, to_part(items[i], tolerance))
    })
    and (every step, _ in listed { step is :index(i) and i < items.size })

  var parts = Map<Step, Part>()
  for index, item in items { parts[:index(index)] = to_part(item, tolerance) }
  :group(:list, parts)
}
