// Compares a device's reported settings with a known-good baseline, using the tolerance that's
// declared on each field.

pub module

part lines/scalars, lines/shapes, lines/containers, lines/unordered
part lines/searches, lines/refusals, lines/defaults

must be proved

import type_parts { Array, Optional, Place, Refused, Slice, Unmet }
import ./core/drifts
import ./core/numbering
import ./core/pairing
import ./core/pairing_spec
import ./core/values

pub type Tolerance = values.Tolerance
pub type Defaulted = values.Defaulted
pub type Default = values.Default
pub type Drift = drifts.Drift
pub type Step = values.Step
pub type Value = values.Value
pub type Shape = values.Shape
pub type Places = values.Places
pub type Part = values.Part

// Returns each field of `reported` that has strayed from `baseline` by more than its tolerance, in
// the order that the fields are declared.
pub fn compare<R: record of Settings>(baseline: R, reported: R) -> List<Drift> {
  spec found = pairing.paired(snapshot(baseline), snapshot(reported))

  claim pairing_spec.is_renumbering(snapshot(baseline), snapshot(reported), found)
  claim every drift in result { drifts.is_real(drift, snapshot(baseline), found) }
  claim drifts.is_complete(result, snapshot(baseline), found)
  claim pairing_spec.is_right_elsewhere(result, snapshot(baseline), snapshot(reported))
  claim if identical(baseline, reported) { result.is_empty() }

  pairing.drifts_once_paired(snapshot(baseline), snapshot(reported))
}

// Declares what an optional field counts as while it's absent, as in `mtu as defaults_to(1500)`, or
// with a margin, `power as defaults_to(20, :within(2))`.
pub fn defaults_to(value: any Settings, take tolerance: Tolerance = :exact) -> Tolerance {
  :defaulted(Box.of(Defaulted { tolerance, default: Default.of(value.to_value(:exact)) }))
}

// A type that can be compared. Its line declares its fields' tolerances, as in
// `Radio is Settings { power as :within(2) }`, and a field that it doesn't name has to be exact.
pub trait Settings: MadeFromDefault reads {
  note Tolerance

  // What kind of type this is. `seen` names those that were searched already, since a type may hold
  // itself.
  internal outline(edit _seen: Set<Text>) -> Outline uses nothing { :other }

  // Finds something inside this type that unfits it for a Map's key or an item's name.
  internal find_leeway(edit _seen: Set<Text>) -> Leeway? uses nothing { none }

  // `tolerance` is that of the field that holds the value, which a list passes on to its items.
  internal to_value(self, tolerance: Tolerance) -> Value uses nothing

  // The value without each part that may stray or be in another order, at any depth. Two values can
  // match only if what's left of them is the same.
  internal exact_parts(self) -> Value uses nothing { @to_value(:exact) }

  // Makes a value of the default, so that the type's own range and `where` are what decide.
  internal from_default(_default: Default?) -> Self fails Misfit uses nothing {
    fail Misfit.not_single
  }
}

// Decides which tolerances a field can have: a margin needs numbers, and spellings need text.
pub type Contents = numbers | text | other

fn to_part(value: any Settings, tolerance: Tolerance) -> Part {
  Part { value: value.to_value(tolerance), tolerance: tolerance.for_values() }
}

internal fn snapshot<R: record of Settings>(settings: R) -> Part {
  Part { value: record_value(settings, :exact), tolerance: :exact }
}
