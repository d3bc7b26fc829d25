// Compares a device's reported settings with a known-good baseline, using the tolerance that's
// declared on each field.

pub module

must be proved

import ./core/values

pub type Part = values.Part

pub type Step = values.Step

pub type Shape = values.Shape

pub type Tolerance = values.Tolerance
pub type Value = values.Value
