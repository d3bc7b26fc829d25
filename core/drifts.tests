fn number(n: Int, margin: u64) -> Part { Part { value: :integer(n), tolerance: :within(margin) } }

fn record(fields: [(Str, Part)]) -> Part {
  parts = Map.of(fields, ((name, part)) => (Step.field(name), part))
  Part { value: :group(:record, parts), tolerance: :exact }
}

fn list(numbers: [Int]) -> Part {
  var parts = Map<Step, Part>()
  for index, n in numbers { parts[:index(index)] = number(n, 1) }
  Part { value: :group(:list, parts), tolerance: :within(1) }
}

test "each part is held to its own tolerance, however deep it is" {
  baseline = record([("fan", number(10, 5)), ("radio", record([("power", number(10, 1))]))])
  reported = record([("fan", number(13, 5)), ("radio", record([("power", number(13, 1))]))])
  steps: List<Step> = [:field("radio"), :field("power")]
  expect drifts_between(baseline, reported)
    == [Drift { steps, baseline: :integer(10), reported: :integer(13), tolerance: :within(1) }]
}

test "an item that only one list has is missing from the other" {
  (short, long) = (list([1]), list([2, 0]))
  expect drifts_between(short, long) == [
    Drift { steps: [:index(1)], baseline: :missing, reported: :integer(0), tolerance: :within(1) },
  ]
  expect drifts_between(long, short) == [
    Drift { steps: [:index(1)], baseline: :integer(0), reported: :missing, tolerance: :within(1) },
  ]
}

test "a group that has no counterpart is one drift" {
  absent = Part { value: :absent, tolerance: :exact }
  expect drifts_between(record([("ports", absent)]), record([("ports", list([1, 2]))]))
      .map(drift => drift.steps)
    == [[:field("ports")]]
}
