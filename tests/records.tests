// The rules of SPEC.md, on plain records with optionals and lists.

import tolerance { Drift, Settings, Step, Value, compare }

data Radio { channel: Int = 6, power: Int = 20 }
Radio is Settings { power as :within(2) }

data Unit {
  serial: Text = "A1",
  mode: Text = "on",
  is_locked: Bool = true,
  radio: Radio = Radio {},
  spares: List<Radio> = [],
  fans: List<Int> = [],
  limit: Int? = none,
}

Unit is Settings {
  skip serial
  mode as :spellings(["on", "ON"])
  fans as :within(100)
  limit as :within(5)
}

fn steps_of(report: [Drift]) -> List<List<Step>> { report.map(drift => drift.steps) }

test "a drift has its path, both values and the tolerance that was broken" {
  expect compare(Unit {}, Unit { radio: Radio { power: 23 } }) == [
    Drift {
      steps: [:field("radio"), :field("power")],
      baseline: :integer(20),
      reported: :integer(23),
      tolerance: :within(2),
    },
  ]
}

test "fields that are within their tolerance, or skipped, aren't reported" {
  baseline = Unit { fans: [900, 1200], limit: 70 }
  reported = Unit {
    serial: "B2",
    mode: "ON",
    radio: Radio { power: 18 },
    fans: [1000, 1100],
    limit: 75,
  }

  expect compare(baseline, reported).is_empty()
}

test "drifts come in the order of the fields, and reach into lists" {
  baseline = Unit { spares: [Radio {}, Radio {}], fans: [900, 900], limit: 70 }
  reported = Unit {
    mode: "off",
    is_locked: false,
    spares: [Radio { power: 22 }, Radio { channel: 7 }],
    fans: [799, 900, 900],
    limit: 76,
  }

  expect steps_of(compare(baseline, reported)) == [
    [:field("mode")],
    [:field("is_locked")],
    [:field("spares"), :index(1), :field("channel")],
    [:field("fans"), :index(0)],
    [:field("fans"), :index(2)],
    [:field("limit")],
  ]
}

data Blank {}
data Holder<T> { held: T? }

fn expect_absence_drifts<T: Settings + Copy>(empty: T) {
  (absent, present) = (Holder<T> { held: none }, Holder<T> { held: some(empty) })
  [gained] = compare(absent, present) else panic("expected one drift")
  [lost] = compare(present, absent) else panic("expected one drift")
  expect gained.steps == [:field("held")] and lost.steps == [:field("held")]
  expect gained.baseline == :absent and lost.reported == :absent
  expect gained.reported == lost.baseline and gained.reported != :absent
}

test "an absent field never matches an empty one, in either direction" {
  expect_absence_drifts<Text>("")
  expect_absence_drifts(0)
  expect_absence_drifts(false)
  expect_absence_drifts(List<Int>())
  expect_absence_drifts(Blank {})
  expect_absence_drifts<Int?>(none)
}

test "optionals inside optionals match only when they're equal" (
  a: Holder<Bool??>,
  b: Holder<Bool??>,
) {
  expect compare(a, b).is_empty() == (a == b)
}

data Menu { depth: Int, children: List<Menu> }

test "a record compared with itself gives an empty report" (unit: Unit, menu: Menu) {
  expect compare(unit, unit).is_empty() and compare(menu, menu).is_empty()
}
