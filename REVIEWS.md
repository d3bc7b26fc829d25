# Reviews

## 2027-01-07, at ab4d440
Three bugs, and no wrong report.

**Tried,** from a program that adds the package:
- 12,000 random pairs of records against a separate model that tries every pairing. They had
  defaults, margins, spellings, lists by name and in any order, lookalikes inside lookalikes, and
  many ties. Every line of every report agreed.
- Defaults at the ends of Int and u64, and on Chars, addresses, `FromText` variants, cases, boxed and
  distinct optionals, and private fields. NaNs, -0.0 and extreme times as keys and items.
- Records with no default, built against this commit and against c0b64e6, from before defaults.
- The same data declared in different ways, to compare times. Those are from `stet build`.

### Bugs
**1. Lookalikes inside lookalikes take minutes, or gigabytes even when nothing has drifted.**
```stet
data Radio { power: Int, levels: List<Int> }
Radio is Settings { power as :within(2), levels as :any_order_within(2) }
data Unit { radios: List<Radio> }
Unit is Settings { radios as :any_order }
```
The baseline's radios have the powers 0, 10, 20 and so on, and random levels below 1,000. The unit
has the same radios in the same order, with each one's levels shuffled.

| Radios | Levels in each | Changed | Takes | With `radios` by position |
|-|-|-|-|-|
| 48 | 256 | the first power is 5 | 1.9 s | 0.007 s |
| 100 | 1,000 | the first power is 5 | 126 s | 0.08 s |
| 2 | 10,000 | nothing | 2.6 s | 0.02 s |
| 2 | 40,000 | nothing | 44 s and 6.1 GB | 0.2 s and 68 MB |

The reports are right, but each should take a few seconds at most. README.md says that lookalikes
are sorted first, and are compared each with all only if that leaves a drift or a change. In the last
two rows it leaves neither, and one radio with 80,000 shuffled levels does take just 0.1 s.

**2. A record with no default, which built before there were defaults, no longer does.** In m.stet:
```stet
import fleet/tolerance { Settings }

type Vlan = distinct Int
pub Vlan is Settings
pub data Port { vlan: Vlan }
pub fn mk(n: Int) -> Port { Port { vlan: Vlan(n) } }
```
Another module calls `compare(m.mk(1), m.mk(2))`. That should give
`vlan: baseline 1, reported 2 (exact)`, as it does at c0b64e6, since NOTES.md's rule 10 says that
such a record gets the same report as before. Now the build stops:

> unmet-trait: This code can't name `m.Vlan`, so it can't have `fleet/tolerance.…` go through its
> parts. Fix: write `pub Vlan is fleet/tolerance.…` in its module.

A caller can't write that line, and `may read` doesn't help. It builds if Vlan is made `pub`.

**3. A default that a refined optional rules out still builds.** This one is minor.
```stet
type Setting = distinct Int?
type Mtu = Setting where it != Setting(0)
data Unit { mtu: Mtu }
Unit is Settings { mtu as defaults_to(0) }
```
The build should stop and name `mtu`. README.md says so of "a value that the type's `where` rules
out", and NOTES.md gives a refined optional a default. It builds, and absent against 1500 gives
`mtu: baseline absent, reported 1500 (exact; default 0)`. The same rule on the integer inside the
optional is refused.

### For the owner to decide
README.md or NOTES.md names the first four. Each was tried, and could hurt a user.
- **A default of `""` builds, but never matches `""`.** The drift reads
  `x: baseline absent, reported "" (exact; default "")`. So an empty banner or description still has
  to be struck out by hand. This is NOTES.md's open question.
- **A default can make a clean unit slow to check.** Take a list in any order, whose items have only
  `mtu`, with the default 1500. The baseline has 576 and then many of 1500. The unit has as many
  absent, and then 576. Absent sorts lowest, so each is compared with all. The empty report takes
  2.8 s for 10,000 items, and 24 s and 3.6 GB for 30,000.
- **An address's spelling that isn't written as it prints builds, and never matches.** With the
  default `"::1"` and the spellings `"0::1"` and `"127.0.0.1"`, a report of 127.0.0.1 against absent
  is a drift. A default that's written that way stops the build.
- **A margin further inside a `FromText` type is ignored without a word,** so 1 against 2 at ±2 is a
  drift.
- **A record's own `where` doesn't limit a default.** `data Unit { x: Int? }` with
  `where (x else 576) >= 576` builds with the default 15.
- **`compare` can panic on a very large input.** In a `List<List<Int>>` at `:any_order_within(2)`, the
  baseline has `[0]` to `[4999]`, and the unit has 900,000 zeros in place of the first. It stops with
  "The value doesn't fit the type it's converted to". With 800,000 it answers in 1 s. That isn't
  counted as a bug, since no real unit is likely to report it.

## 2027-01-07, at f18e6d6
Two more bugs, and no wrong report. This looked where the review above didn't. The code hasn't
changed since then, so that review's three bugs are still open.

**Tried,** from a program that adds the package:
- One level of lookalikes, with many ties or with Sets and Maps in each item. Long lists of
  spellings, and long paths. Times are from `stet build`.
- Types that hold themselves, generic and empty records, unique types, types with claims, private
  refined types, file names that aren't UTF-8, colors and cron lines. A record with 600 declared
  fields and a variant with 600 cases build together in under 3 s.
- Every number with three decimal places from -1,100 to 1,100, as an F64 and an F32 at ±3. None was
  reported against the one that's 3 higher, and each was against the one that's 3.001 higher.
- `stet release` and `stet prove deps` in the caller, which both pass. Up to 3,000 lookalikes as
  JavaScript and as Wasm, which don't run out of stack.

### Bugs
**1. One list in any order takes minutes, with no lookalikes inside its items.** README.md says that
lookalikes take up to 0.1 s for 1,000, 0.2 to 1 s for 3,000, and 2 to 35 s for 10,000. These two
inputs are over all three limits.
```stet
data Meter { levels: List<Int> }
Meter is Settings { levels as :any_order_within(2) }

data Rule { action: Text, hosts: Set<Text> }
data Firewall { rules: List<Rule> }
Firewall is Settings { rules as :any_order }
```
- **Levels.** The baseline's level `i` is `i % 10`, and each of the unit's is 3 higher, as if its
  meter were off. A tenth of them are reported, each as `baseline 0, reported 12 (±2)`.
- **Rules.** Rule `i` has the action "allow", and the hosts `"10.{k}.{i / 256}.{i % 256}"` for `k` in
  `0..20`. The unit has the same rules in the same order, but the middle one has gained "8.8.8.8".
  That's the one drift.

| Items | Levels | Rules |
|-|-|-|
| 1,000 | 0.2 s | 0.5 s |
| 3,000 | 3.5 s | 5.2 s |
| 10,000 | 135 s | 83 s |

The reports are right, but should take seconds. The same 10,000 levels take 3.7 s if each is 20
higher, and the same 10,000 rules take 0.25 s by position.

**2. A distinct type that holds itself can't be a field.** This is a tree of config sections:
```stet
type Section = distinct Map<Text, Section>
data Unit { config: Section }
```
Compare `Unit { config: Section(Map()) }` with a Unit whose config has an empty section "ntp". That
should give `config["ntp"]: baseline missing, reported {} (exact)`, since SPEC.md takes a record of
any shape, and README.md says that a distinct type is compared as the type beneath it. The build
stops, though nothing declares a tolerance:

> const-not-computable: This leads to `compare<Unit>`. Can't compute `contents<Section>` because the
> constant depends on itself in code that it calls.

So it does for `distinct List<Section>` and `distinct List<(Text, Section)>`. The same tree builds
as a record, `data Section { inside: Map<Text, Section> }`. It failed at c0b64e6 too, so it didn't
come with defaults.

### For the owner to decide
README.md says that with no lookalikes, memory is about 330 MB for each million values. The first
two of these need far more. They aren't counted as bugs, since such large ones are unlikely.
- **A long list of spellings costs memory for every value that has it.** 100,000 records, each with
  an integer and a text that has 400 spellings, take 3.2 GB to give an empty report. With 20
  spellings they take 280 MB, and with none 120 MB.
- **Each drift in an item of a list in any order repeats all of that item's exact parts in its
  path.** One item with 4,096 exact frequencies and 4,096 gains at ±2, all drifted, gives 4,096 lines
  of over 36 KB each. With 16,384 of each, it takes 2.3 GB.
- **A distinct type isn't compared as its text, even if it's `FromText`,** as README.md implies. So
  with `type Mac = distinct [u8; 6]`, one changed address gives up to six drifts, such as
  `mac[0]: baseline 0, reported 1 (exact)`.
