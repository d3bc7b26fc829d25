# Notes

## Rules that must always hold
1. A field that stays within its declared tolerance is never reported.
2. A field that strays beyond its tolerance is always reported, with both values and that tolerance.
3. An absent optional field never matches one that's present but empty, in either direction,
   whatever its default is.
4. A record compared with itself, or with one that has the same values, gives an empty report.
5. Every reported path names a field that exists in the record's type.
6. Pairing lookalikes never loses, repeats or alters an entry.
7. Reordering the unit's items, in a Map, a Set or a list that's matched by name or in any order,
   never changes which drifts are reported.
8. Every item on either side is either matched with exactly one on the other side, or reported.
9. A value that's beyond its field's tolerance from the default is always reported against an absent
   one, in either direction.
10. A record that declares no default builds wherever it did before there were defaults, and gets
    the same report, no slower.

## Other rules
- Two different texts match only if both are accepted spellings. With the spellings "on" and "ON",
  a baseline of "off" and a report of "on" is a drift.
- A list is compared by position, so one in another order has drifted, unless its field says to
  match it by name or in any order. Each item that only one side has is a drift of its own.
- A way to match a list doesn't reach into a tuple or a Set. On a variant's case, it has to fit each
  of the case's parts.
- A list of tuples or of optional records can't be matched by name. A list of refined, distinct or
  boxed records can.
- A distinct type that holds itself takes a margin or spellings if they fit every other value in it.
  One that holds only itself takes neither.
- A Duration or a Moment takes no margin, so a timeout that may stray has to be kept as a number.
- An optional record or list that only one side has is one drift, at that field. So is a variant
  whose case changed.
- A present optional that holds none doesn't match an absent one.
- A default on a variant's case is for each of the case's parts, and has to fit each.
- An optional inside another optional takes no default. A refined, distinct or boxed optional does.
- Only `""` counts as empty against a default, so 0 and false can match an absent field.
- A default doesn't stand in for a field whose record is absent, or whose item is missing.
- A variant's case that's named `absent` or `missing` prints with a colon before it.
- Text prints in quotes, with every line break, control character and direction mark escaped. That
  includes a key in a path.
- Spellings are compared byte for byte, with no trimming or folding of case.
- A float's margin allows for rounding in the last digit, so 1.2 and 2.2 are within ±1. The
  number that's further from zero may be past the margin by half a step to the next float, unless
  it's a whole number. An exact float gets no such allowance.
- NaN matches only NaN, and 0.0 matches -0.0.
- Declaring a nested record `:exact` doesn't override its own fields' tolerances.
- A type that's compared as its text stays one setting, whatever it holds. So a `FromText` record's
  own fields can't declare tolerances, and any that are declared further inside it don't count.
- A path names a Set's member by its exact fields, as in `radios[{channel: 6}].power`. If one of
  those changes, that member is lost and another is gained.
- What's left out of an item's exact parts goes by its type, and not by its value. So an optional
  Map is left out even when it's absent.
- Lookalikes (README.md) are paired one to one, as many as can be, in the way that gives the fewest
  drifts, then in the way that leaves the most unchanged, and otherwise low with low. In a path, the
  baseline's second one has `#2` after it, and gained ones take the next numbers, from low to high.
  They're still listed in the unit's order, so `#3` may come before `#2`.
- In pairing lookalikes, an absent field and its default are no drift, but count as a change.
