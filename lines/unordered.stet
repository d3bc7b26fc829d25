// Lists whose order doesn't matter, and what their items and a Set's members go by in a path.

part of tolerance

// The items keep their own order, but each is reached by a key, as a Set's member is.
fn by_key<T: Settings>(items: [T], declared: Tolerance) -> Value {
  // Every item is there once, however many go by one key, and nothing else is.
  claim result is :group(:unordered_list, listed)
    and listed.size == items.size
    and every i, entry in listed.entry_list() {
      identical(entry.value, to_part(items[i], declared.for_values()))
    }

  tolerance = declared.for_values()
  var parts = Map<Step, Part>(), counts = Map<Text, Int>()
  parts.reserve(items.size)
  for item in items {
    part = to_part(item, tolerance)
    key: Text = match declared {
      :named_by(fields) => "{name_of(part.value, fields)}"
      else => if is_exact_part<T>(tolerance) { "{item.exact_parts()}" } else { "item" }
    }

    add_entry(key, part, edit parts, edit counts)
  }

  :group(:unordered_list, parts)
}

// Keeps just the fields that name an item, in the record's order.
fn name_of(item: Value, fields: [Text]) -> Value {
  :group(:record, parts) = item else panic("the build refuses to name anything but a record")
  :group(:record, parts.filter((step, _) => step is :field(name) and fields.has(name)))
}

// This goes by the type, so that an item keeps its key when an optional Map in it comes or goes.
fn is_exact_part<T: Settings>(declared: Tolerance) -> Bool {
  declared is :exact and not is_map_or_set<T>
}

fn exact_part(value: any Settings) -> Part {
  Part { value: value.exact_parts(), tolerance: :exact }
}

fn exact_items<T: Settings>(items: [T]) -> Value {
  var parts = Map<Step, Part>()
  if is_exact_part<T>(:exact) {
    for index, item in items { parts[:index(index)] = exact_part(item) }
  }

  :group(:list, parts)
}

const is_map_or_set<T: Settings>: Bool = outline_of<T>().is_map_or_set()
