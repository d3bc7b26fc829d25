// The built-in types that hold other values. Each passes its field's tolerance on to those.

part of tolerance

Optional<T: Settings> is Settings {
  fn to_value(self, tolerance: Tolerance) -> Value {
    claim (result is :absent) == (self is none)

    held = self else return :absent
    match held.to_value(tolerance) {
      :absent => :holds_absent(1)
      :holds_absent(depth) => :holds_absent(depth + 1)
      value => value
    }
  }
}

List<T: Settings> is Settings {
  fn to_value(self, tolerance: Tolerance) -> Value { list_value(self, tolerance) }
}

Slice<T: Settings> is Settings {
  fn to_value(self, tolerance: Tolerance) -> Value { list_value(self, tolerance) }
}

Array<T: Settings, n> is Settings {
  fn to_value(self, tolerance: Tolerance) -> Value { list_value(self, tolerance) }
}

fn list_value(items: [any Settings], tolerance: Tolerance) -> Value {
  var parts = Map<Step, Part>()
  for index, item in items { parts[:index(index)] = to_part(item, tolerance) }
  :group(:list, parts)
}
