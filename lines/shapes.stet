// The types that a caller declares. The first block that fits a type is the one that's used.

part of tolerance

every Decimal is Settings {
  fn outline(edit _seen: Set<Text>) -> Outline { :numbers }
  fn to_value(self, _tolerance: Tolerance) -> Value { :decimal(@units, Self.places) }
}

// A refined or distinct type, a Box or a Frozen is compared as what's inside it.
every WrapsDefault + wrapper of Settings is Settings {
  fn outline(edit seen: Set<Text>) -> Outline { wrapper_outline<Self>(edit seen) }
  fn find_leeway(edit seen: Set<Text>) -> Leeway? { leeway_in_wrapper<Self>(edit seen) }
  fn from_default(default: Default?) -> Self { Self.around_default(default) }

  fn to_value(self, tolerance: Tolerance) -> Value {
    for part in Self { return self[part].to_value(tolerance) }
    panic(one_part)
  }

  fn exact_parts(self) -> Value {
    for part in Self { return self[part].exact_parts() }
    panic(one_part)
  }
}

const one_part = "a wrapper has one part"

// An address or a date is one setting, so it's compared as its text, and not as the numbers in it.
every FromText is Settings {
  fn outline(edit _seen: Set<Text>) -> Outline { :text }
  fn to_value(self, _tolerance: Tolerance) -> Value { :text("{self}") }

  fn from_default(default: Default?) -> Self {
    value = held(Self.read(text_in(default)))
    if "{value}" != text_in(default) { fail Misfit.prints_as("{value}") }
    value
  }
}

every record of Settings is Settings {
  fn outline(edit seen: Set<Text>) -> Outline { record_outline<Self>(edit seen) }
  fn find_leeway(edit seen: Set<Text>) -> Leeway? { leeway_in_fields<Self>(edit seen) }
  fn to_value(self, tolerance: Tolerance) -> Value { record_value(self, tolerance) }
  fn exact_parts(self) -> Value {
    var parts = Map<Step, Part>()
    for part<F> in Self {
      if is_exact_part<F>(part.note else :exact) {
        parts[:field(name_or_position(part.name, part.index))] = exact_part(self[part])
      }
    }

    :group(:record, parts)
  }
}

every variant of Settings is Settings {
  fn find_leeway(edit seen: Set<Text>) -> Leeway? { leeway_in_cases<Self>(edit seen) }

  fn to_value(self, _tolerance: Tolerance) -> Value {
    _ = are_cases_checked<Self>
    match self {
      for case(held) => {
        var parts = Map<Step, Part>()
        for part in case {
          step = Step.case_field(case.name, name_or_position(part.name, part.index))
          parts[step] = to_part(held[part], case.note else :exact)
        }

        :group(:case(case.name), parts)
      }
    }
  }

  fn exact_parts(self) -> Value {
    match self {
      for case(held) => {
        var parts = Map<Step, Part>()
        for part<F> in case {
          if is_exact_part<F>(case.note else :exact) {
            step = Step.case_field(case.name, name_or_position(part.name, part.index))
            parts[step] = exact_part(held[part])
          }
        }

        :group(:case(case.name), parts)
      }
    }
  }
}

// A tuple can't declare tolerances, so its parts get that of the field that holds it.
fn record_value<R: record of Settings>(record: R, tolerance: Tolerance) -> Value {
  _ = are_fields_checked<R>
  var parts = Map<Step, Part>()
  for part in R {
    declared = if R.facts.is_tuple { tolerance } else { part.note else :exact }
    parts[:field(name_or_position(part.name, part.index))] = to_part(record[part], declared)
  }

  :group(:record, parts)
}

fn name_or_position(name: Str, position: Int) -> Text {
  if name.is_empty() { "{position}" } else { name }
}
