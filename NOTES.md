# Notes

## Rules that must always hold
1. A field that stays within its declared tolerance is never reported. So a record that's compared
   with itself, or with one that has the same values, gives an empty report.
2. A field that strays beyond its tolerance is always reported, with both values and that tolerance.
   So is a value that's beyond its tolerance from the field's default, against an absent one, in
   either direction.
3. An absent optional field never matches one that's present but empty, in either direction,
   whatever its default is.
4. Every reported path names a field that exists in the record's type.
5. Every item on either side is either matched with exactly one on the other side, or reported.
   Pairing lookalikes never loses, repeats or alters one.
6. Reordering the unit's items, in a Map, a Set or a list that's matched by name or in any order,
   never changes which drifts are reported.

## Other rules
SPEC.md and README.md give the rest.

### What can be declared
- A way to match a list doesn't reach into a tuple or a Set.
- A default or a way to match a list that's declared on a variant's case is for each of the case's
  parts, and has to fit each.
- A list of tuples or of optional records can't be matched by name. A list of refined, distinct or
  boxed records can.
- A distinct type that holds itself takes a margin or spellings if they fit every other value in it.
  One that holds only itself takes neither.
- An optional inside another optional takes no default. A refined, distinct or boxed optional does.
- A `FromText` record's own fields can't declare tolerances.
- Declaring a nested record `:exact` doesn't override its own fields' tolerances.

### What matches
- Spellings are compared byte for byte, with no trimming or folding of case.
- A float's margin allows for rounding in the last digit, so 1.2 and 2.2 are within ±1. The
  number that's further from zero may be past the margin by half a step to the next float, unless
  it's a whole number. An exact float gets no such allowance.
- NaN matches only NaN, whatever the margin is.
- A present optional that holds none doesn't match an absent one.
- Only `""` counts as empty against a default, so 0 and false can match an absent field.
- A default doesn't stand in for a field whose record is absent, or whose item is missing.

### What a report shows
- In a list that's compared by position, each item that only one side has is a drift of its own.
- An optional record or list that only one side has is one drift, at that field. So is a variant
  whose case changed.
- A path names a Set's member by its exact fields, as in `radios[{channel: 6}].power`. If one of
  those changes, that member is lost and another is gained.
- A variant's case that's named `absent` or `missing` prints with a colon before it.
- Text prints in quotes, with every line break, control character and direction mark escaped. That
  includes a key in a path.
