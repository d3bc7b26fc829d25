# Notes

## Open questions
- **Does the baseline have to be one of the accepted spellings?** SPEC.md doesn't say. Here the set
  lists ways to write one value, so two different texts match only if both are in it. With the
  spellings "on" and "ON", a baseline of "off" and a report of "on" is a drift. The other reading,
  that any listed text passes whatever the baseline says, would hide that drift.
- **How are lists of different lengths compared?** Here it's by position, and each item that only
  one side has is a drift of its own. So a list in another order has drifted.

## Rules that must always hold
1. A field that stays within its declared tolerance is never reported.
2. A field that strays beyond its tolerance is always reported, with both values and that tolerance.
3. An absent optional field never matches one that's present but empty, in either direction.
4. A record compared with itself gives an empty report.
5. Every reported path names a field that exists in the record's type.
