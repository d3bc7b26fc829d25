#!/bin/sh
# Checks distinct and refined types that are private, or that hold themselves.
set -e
. test/helpers.sh

## Private types

# Another module has the declarations $1, and a public Port whose one field has the type $2. It makes
# one from the number `n` as $3. Comparing those that it makes from 1 and 2 has to build.
build_ports() {
  cat > src/ports.stet <<END
import fleet/tolerance { Settings }
$1
pub data Port { vlan: $2 }
pub fn make(n: Int) -> Port { Port { vlan: $3 } }
END
  cat > src/main.stet <<'END'
import fleet/tolerance { compare }
import ./ports
fn main() {
  for drift in compare(ports.make(1), ports.make(2)) { Console.print("{drift}") }
}
END
  stet build src/main.stet --dev -o tmp/app > log 2>&1 || { cat src/ports.stet log; exit 1; }
}

build_ports 'type Vlan = distinct Int
pub Vlan is Settings' 'Vlan' 'Vlan(n)'
prints 'vlan: baseline 1, reported 2 (exact)'

# The line `pub Vlan is Settings` is all that a caller needs, whatever the private type Vlan is and
# whatever holds it. $1 defines it, $2 makes one from `n`, and the report has the ending $3.
hides() {
  while read -r type value path; do
    build_ports "type Id = distinct Int
type Vlan = $1
pub Vlan is Settings
pub type Tag = distinct Vlan
pub type Known = Vlan where it != vlan(9)
pub type Flat<T> = distinct T
pub Flat<T: Settings> is Settings
pub data Holder<T> { held: Box<T> }
pub Holder<T: Settings> is Settings
fn vlan(n: Int) -> Vlan { $2 }" "$type" "$value"
    prints "vlan$path$3"
  done <<'END'
Vlan vlan(n)
Vlan? vlan(n)
List<Vlan> [vlan(n)] [0]
Box<Vlan> Box<Vlan>.of(vlan(n))
Frozen<Vlan> Frozen<Vlan>.of(vlan(n))
Tag Tag(vlan(n))
Known vlan(n)
Flat<Vlan> Flat<Vlan>(vlan(n))
Holder<Vlan> Holder<Vlan>{held:Box<Vlan>.of(vlan(n))} .held
END
}

one_to_two=': baseline 1, reported 2 (exact)'

hides 'distinct Int' 'Vlan(n)' "$one_to_two"
hides 'distinct Int where it > 0' 'Vlan(n)' "$one_to_two"
hides 'Int where it > 0' 'n' "$one_to_two"
hides 'Id where it > 0' 'Id(n)' "$one_to_two"
hides 'Decimal(0)' 'Vlan(n)' "$one_to_two"
hides 'distinct List<Id>' 'Vlan([Id(n)])' "[0]$one_to_two"
hides 'distinct Text' 'Vlan("{n}")' ': baseline "1", reported "2" (exact)'
hides 'tagged(Id) | untagged' ':tagged(Id(n))' ".tagged.0$one_to_two"

# Another module has a private Vlan, and a public Port whose optional Vlan has the default $1. This
# builds a program that compares an absent one with one of $2.
build_default() {
  cat > src/ports.stet <<END
import fleet/tolerance { Settings, defaults_to }
type Vlan = distinct Int where it > 0
pub Vlan is Settings
pub data Port { vlan: Vlan? }
Port is Settings { vlan as defaults_to($1) }
pub fn untagged() -> Port { Port { vlan: none } }
pub fn tagged(n: Int) -> Port { Port { vlan: Vlan(n) } }
END
  cat > src/main.stet <<END
import fleet/tolerance { compare }
import ./ports
fn main() {
  for drift in compare(ports.untagged(), ports.tagged($2)) { Console.print("{drift}") }
}
END
  stet build src/main.stet --dev -o tmp/app > log 2>&1
}

build_default 1 1 || { cat log; exit 1; }
prints ''
build_default 1 7 || { cat log; exit 1; }
prints 'vlan: baseline absent, reported 7 (exact; default 1)'
if build_default 0 1; then echo 'A Vlan was built with the default 0'; exit 1; fi
grep -qF "\`vlan\` can't hold its default, 0." log || { cat log; exit 1; }

## Types that hold themselves

section='type Section = distinct Map<Text, Section>
data Unit { config: Section }
fn section(entries: [(Text, Section)]) -> Section { Section(Map.of_pairs(entries)) }'

before='config: section([("ntp", section([]))])'
after='config: section([("ntp", section([("pool", section([]))])), ("dns", section([]))])'

accepts "$section" "$before" "$before"
accepts "$section" "$after" "$after"
build "$section" "$before" "$after"
prints 'config["ntp"]["pool"]: baseline missing, reported {} (exact)
config["dns"]: baseline missing, reported {} (exact)'

build 'type Nest = distinct List<Nest>
data Unit { x: Nest }' 'x: Nest([Nest([])])' 'x: Nest([Nest([Nest([])])])' || { cat log; exit 1; }
prints 'x[0][0]: baseline missing, reported [] (exact)'

# Tree is a distinct $1, which holds Trees. It's compared as a field of that type is, whatever that
# declares: either both builds stop with one message, or $2 against $3 gives both the same report.
is_like_what_it_holds() {
  for declared in ':exact' ':within(1)' ':spellings(["a", "b"])' ':any_order' \
    ':any_order_within(1)' ':named_by(["0"])' 'tolerance.defaults_to(1)'
  do
    expected=$(outcome "$1" "$declared" "$1" "$2" "$3")
    found=$(outcome "$1" "$declared" 'Tree' "Tree($2)" "Tree($3)")
    test -n "$found" && test "$found" = "$expected" ||
      { echo "$1 as $declared gave: $found"; cat log; exit 1; }
  done
}

# Prints the report or the refusal, for a field of the type $3 that's declared as $2.
outcome() {
  if build "type Tree = distinct $1
type Grove = distinct List<Tree>
data Unit { x: $3 }
Unit is Settings { x as $2 }" "x: $4" "x: $5"
  then tmp/app
  else sed -n 's/.*error: refused: //p' log
  fi
}

is_like_what_it_holds 'List<Tree>' '[Tree([])]' '[Tree([Tree([])])]'
is_like_what_it_holds 'Map<Int, Tree>' 'Map()' 'Map.of_pairs([(1, Tree(Map()))])'
is_like_what_it_holds 'Box<Tree>?' 'none' 'Box.of(Tree(none))'
is_like_what_it_holds 'Frozen<List<Tree>>?' 'none' 'Frozen.of(List<Tree>())'
is_like_what_it_holds 'Map<Int, Grove>' 'Map()' 'Map.of_pairs([(1, Grove([]))])'
is_like_what_it_holds 'List<(Int, Tree)>' '[(1, Tree([(1, Tree([]))]))]' '[(2, Tree([(3, Tree([]))]))]'
is_like_what_it_holds '(List<Tree>, Text)' '([Tree(([], "a"))], "a")' '([Tree(([], "c"))], "b")'

# A margin or spellings reach each value in such a tree.
tree='type Tree = distinct List<(Int, Tree)>
data Unit { x: Tree }
Unit is Settings { x as :within(1) }'

build "$tree" 'x: Tree([(1, Tree([(1, Tree([]))]))])' 'x: Tree([(2, Tree([(3, Tree([]))]))])'
prints 'x[0].1[0].0: baseline 1, reported 3 (±1)'

# What's declared on a type that holds itself has to fit every other value in it.
refuses_field ':within(2)' 'Tree' 'Tree([])' 'type Tree = distinct List<Tree>'
refuses_field ':within(2)' 'Tree' 'Tree([])' 'type Tree = distinct List<(Int, Tree, Text)>'
refuses_field ':spellings(["1"])' 'Tree' 'Tree([])' 'type Tree = distinct List<(Tree, Int)>'
refuses_list ':any_order' 'Tree' "$no_list" 'type Tree = distinct Map<Text, Tree>'

# No value has this type, but its outline still has to end.
endless='type Endless = distinct Box<Endless>'
refuses_list ':named_by(["a"])' 'List<Endless>' "its items aren't records" "$endless"
refuses "$endless
data Item { x: Endless }
Item is Settings { x as tolerance.defaults_to(1) }
data Unit { items: List<Item> }" 'items: []' "it isn't optional"
