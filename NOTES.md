# Notes

## Open questions
- **Should a `FromText` type be allowed to hold a record that declares a tolerance?** It's compared
  as one text, and the package can't see its fields. So if it holds a Radio whose power has a margin
  and prints that power, a change of 1 is a change of text and is reported, as a field or as a Map's
  key. The only way to refuse it would be to refuse addresses and dates too.

## Rules that must always hold
1. A field that stays within its declared tolerance is never reported.
2. A field that strays beyond its tolerance is always reported, with both values and that tolerance.
3. An absent optional field never matches one that's present but empty, in either direction.
4. A record compared with itself, or with one that has the same values, gives an empty report.
5. Every reported path names a field that exists in the record's type.
6. Pairing lookalikes never loses, repeats or alters an entry.

## Other rules
- Two different texts match only if both are accepted spellings. With the spellings "on" and "ON",
  a baseline of "off" and a report of "on" is a drift.
- A list is compared by position, so one in another order has drifted. Each item that only one side
  has is a drift of its own.
- A Duration or a Moment takes no margin, so a timeout that may stray has to be kept as a number.
- An optional record or list that only one side has is one drift, at that field. So is a variant
  whose case changed.
- A present optional that holds none doesn't match an absent one.
- A variant's case that's named `absent` or `missing` prints with a colon before it.
- Text prints in quotes, with every line break, control character and direction mark escaped. That
  includes a key in a path.
- Spellings are compared byte for byte, with no trimming or folding of case.
- A float's margin allows for rounding in the last digit, so 1.2 and 2.2 are within ±1. The
  number that's further from zero may be past the margin by half a step to the next float, unless
  it's a whole number. An exact float gets no such allowance.
- NaN matches only NaN, and 0.0 matches -0.0.
- Declaring a nested record `:exact` doesn't override its own fields' tolerances.
- A `FromText` record is one text when it's a field, so its own fields can't declare tolerances.
- A path names a Set's member by its exact fields, as in `radios[{channel: 6}].power`. If one of
  those changes, that member is lost and another is gained.
- Lookalikes (README.md) are paired one to one, in the way that gives the fewest drifts, then in the
  way that leaves the most unchanged, and otherwise in order. In a path, the baseline's second one
  has `#2` after it.
