# Reviews

## 2027-01-07, at ab4d440
Three bugs, and no wrong report.

**Tried,** from a program that adds the package:
- 12,000 random pairs of records against a separate model that tries every pairing. They had
  defaults, margins, spellings, lists by name and in any order, lookalikes inside lookalikes, and
  many ties. Every line of every report agreed.
- Defaults at the ends of Int and u64, and on Chars, addresses, `FromText` variants, cases, boxed and
  distinct optionals, and private fields. NaNs, -0.0 and extreme times as keys and items.
- Records with no default, built against this commit and against c0b64e6, from before defaults.
- The same data declared in different ways, to compare times. Those are from `stet build`.

### Bugs
**1. Lookalikes inside lookalikes take minutes, or gigabytes even when nothing has drifted.**
```stet
data Radio { power: Int, levels: List<Int> }
Radio is Settings { power as :within(2), levels as :any_order_within(2) }
data Unit { radios: List<Radio> }
Unit is Settings { radios as :any_order }
```
The baseline's radios have the powers 0, 10, 20 and so on, and random levels below 1,000. The unit
has the same radios in the same order, with each one's levels shuffled.

| Radios | Levels in each | Changed | Takes | With `radios` by position |
|-|-|-|-|-|
| 48 | 256 | the first power is 5 | 1.9 s | 0.007 s |
| 100 | 1,000 | the first power is 5 | 126 s | 0.08 s |
| 2 | 10,000 | nothing | 2.6 s | 0.02 s |
| 2 | 40,000 | nothing | 44 s and 6.1 GB | 0.2 s and 68 MB |

The reports are right, but each should take a few seconds at most. README.md says that lookalikes
are sorted first, and are compared each with all only if that leaves a drift or a change. In the last
two rows it leaves neither, and one radio with 80,000 shuffled levels does take just 0.1 s.

**2. A record with no default, which built before there were defaults, no longer does.** In m.stet:
```stet
import fleet/tolerance { Settings }

type Vlan = distinct Int
pub Vlan is Settings
pub data Port { vlan: Vlan }
pub fn mk(n: Int) -> Port { Port { vlan: Vlan(n) } }
```
Another module calls `compare(m.mk(1), m.mk(2))`. That should give
`vlan: baseline 1, reported 2 (exact)`, as it does at c0b64e6, since NOTES.md's rule 10 says that
such a record gets the same report as before. Now the build stops:

> unmet-trait: This code can't name `m.Vlan`, so it can't have `fleet/tolerance.…` go through its
> parts. Fix: write `pub Vlan is fleet/tolerance.…` in its module.

A caller can't write that line, and `may read` doesn't help. It builds if Vlan is made `pub`.

**3. A default that a refined optional rules out still builds.** This one is minor.
```stet
type Setting = distinct Int?
type Mtu = Setting where it != Setting(0)
data Unit { mtu: Mtu }
Unit is Settings { mtu as defaults_to(0) }
```
The build should stop and name `mtu`. README.md says so of "a value that the type's `where` rules
out", and NOTES.md gives a refined optional a default. It builds, and absent against 1500 gives
`mtu: baseline absent, reported 1500 (exact; default 0)`. The same rule on the integer inside the
optional is refused.

### For the owner to decide
README.md or NOTES.md names the first four. Each was tried, and could hurt a user.
- **A default of `""` builds, but never matches `""`.** The drift reads
  `x: baseline absent, reported "" (exact; default "")`. So an empty banner or description still has
  to be struck out by hand. This is NOTES.md's open question.
- **A default can make a clean unit slow to check.** Take a list in any order, whose items have only
  `mtu`, with the default 1500. The baseline has 576 and then many of 1500. The unit has as many
  absent, and then 576. Absent sorts lowest, so each is compared with all. The empty report takes
  2.8 s for 10,000 items, and 24 s and 3.6 GB for 30,000.
- **An address's spelling that isn't written as it prints builds, and never matches.** With the
  default `"::1"` and the spellings `"0::1"` and `"127.0.0.1"`, a report of 127.0.0.1 against absent
  is a drift. A default that's written that way stops the build.
- **A margin further inside a `FromText` type is ignored without a word,** so 1 against 2 at ±2 is a
  drift.
- **A record's own `where` doesn't limit a default.** `data Unit { x: Int? }` with
  `where (x else 576) >= 576` builds with the default 15.
- **`compare` can panic on a very large input.** In a `List<List<Int>>` at `:any_order_within(2)`, the
  baseline has `[0]` to `[4999]`, and the unit has 900,000 zeros in place of the first. It stops with
  "The value doesn't fit the type it's converted to". With 800,000 it answers in 1 s. That isn't
  counted as a bug, since no real unit is likely to report it.
