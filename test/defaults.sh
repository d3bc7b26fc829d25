#!/bin/sh
# Checks where a default can be declared, and what the build says of one that doesn't fit.
set -e
. test/helpers.sh

kinds='import addr
import time
type Volts = Decimal(0)
type Dbm = distinct i8
type Percent = Int where 0 <= it <= 100
type Load = distinct Percent
type Width = Int where it % 20 == 0
type Duplex = Text where it == "half" or it == "full"
type Loopback = addr.Addr where "{it}".starts_with("127.")
type Link = up | down
data Inner { n: Int? }'

# The field `x`, of the type $1, can't be declared as `defaults_to($2)`. The message ends with $3.
refuses_default() {
  refuses "$kinds
data Item { x: $1 }
Item is Settings { x as tolerance.defaults_to($2) }
data Unit { items: List<Item> }" 'items: []' "\`x\` $3."
}

## In a name or a key

link='data Link { name: Text, mtu: Int? }
Link is Settings { mtu as tolerance.defaults_to(1500) }
type Mode = off | mtu(Int?)
Mode is Settings { mtu as tolerance.defaults_to(1500, :within(8)) }'

# A default can't be anywhere inside an item's name or a Map's key.
refuses_list ':named_by(["mtu"])' 'List<Link>' \
  '`x` is named by `mtu`, which has a default, on `mtu`.' "$link"

for holder in 'Link' 'List<(Int, Link?)>' 'Mode'; do
  refuses_list ':named_by(["held"])' "List<Holder<$holder>>" \
    '`x` is named by `held`, which has a default, on `mtu`.' "$holders
$link"

  refuses "$link
data Unit { loads: Map<$holder, Int> }" 'loads: Map()' \
    "A Map's key can't have a default, and \`mtu\` declares one."
done

# It may be beside the name, or in a Map's values.
accepts "$link
data Unit { links: List<Link>, slots: Map<Int, Mode> }
Unit is Settings { links as :named_by([\"name\"]) }" \
  'links: [Link { name: "a", mtu: 1500 }], slots: Map.of_pairs([(1, Mode.mtu(none))])' \
  'links: [Link { name: "a", mtu: none }], slots: Map.of_pairs([(1, Mode.mtu(1492))])'

## Which fields take a default

not_optional="has a default, but it isn't optional"

for type in 'Int' 'Percent' 'Box<Int>' 'List<Int?>' '[Int?; 1]' '[Int?]' 'Set<Int?>' \
  'Map<Int, Int?>' '(Int?, Int?)' 'Inner' 'addr.Addr'
do
  refuses_default "$type" '1' "$not_optional"
done

for case in 'x' 'x(Int)' 'x(Int?, Int)'; do
  refuses "type Mode = $case | y
Mode is Settings { x as tolerance.defaults_to(1) }
data Unit { mode: Mode }" 'mode: :y' "\`x\` $not_optional."
done

not_single="has a default, but it doesn't hold an integer, a text or a Bool"

for type in 'Int??' 'Box<Int?>?' 'List<Int?>?' '(Int, Int)?' 'Inner?' 'F32?' 'Volts?' 'Moment?'; do
  refuses_default "$type" '1' "$not_single"
done

refuses_default 'F64?' '1.5' "$not_single"
refuses_default 'Duration?' '1s' "$not_single"
refuses_default 'Link?' '"up"' "$not_single"

## Which defaults a field can hold

for default in '"auto"' '"1"' 'true' '1.0' '[1]'; do
  refuses_default 'Int?' "$default" "holds an integer, but its default isn't one"
done

refuses_default 'Dbm?' '"auto"' "holds an integer, but its default isn't one"
refuses_default 'Bool?' '1' "holds a Bool, but its default isn't one"

for type in 'Text?' 'Str?' 'Char?' 'addr.Addr?'; do
  refuses_default "$type" '1' "holds a text, but its default isn't one"
done

# The type $1 can't hold the default $2, which prints as $3 if that's given.
refuses_value() { refuses_default "$1?" "$2" "can't hold its default, ${3:-$2}"; }

refuses_value 'u8' '256'
refuses_value 'u16' '65536'
refuses_value 'u32' '-1'
refuses_value 'u64' '-1'
refuses_value 'i8' '128'
refuses_value 'i16' '-32769'
refuses_value 'i32' '2147483648'
refuses_value 'Int' 'u64.max_value()' '18446744073709551615'
refuses_value 'Dbm' '128'
refuses_value 'Percent' '101'
refuses_value 'Box<Load>' '-1'
refuses_value 'Width' '30'
refuses_value 'Duplex' '"auto"'
refuses_value 'Char' '"ab"'
refuses_value 'Char' '""'
refuses_value 'time.Date' '"never"'
refuses_value 'Loopback' '"10.0.0.1"'

# No address would ever match this, since each is compared as it prints.
refuses_default 'addr.Addr?' '"0::1"' 'has the default "0::1", which has to be written as "::1"'

accepts "$kinds
data Unit { a: u8?, b: Width?, c: Duplex?, d: Loopback?, e: Frozen<Load>? }
Unit is Settings {
  a as tolerance.defaults_to(255), b as tolerance.defaults_to(40)
  c as tolerance.defaults_to(\"full\"), d as tolerance.defaults_to(\"127.0.0.1\")
  e as tolerance.defaults_to(0)
}" 'a: 255, b: 40, c: "full", d: none, e: none' 'a: none, b: none, c: none, d: none, e: none'

## The tolerance beside a default

# The tolerance that goes with a default has to fit too.
refuses_default 'Text?' '"a", :within(2)' 'has a margin, which is only for numbers'
refuses_default 'Int?' '1, :spellings(["1"])' 'has spellings, which are only for text'
refuses_default 'Int?' '1, :any_order' 'is matched in any order, but it reaches no list'
refuses_default 'Int?' '1, tolerance.defaults_to(2)' 'has two defaults'

## A `where` on either side of the optional

mtu='type Setting = distinct Int?
type Mtu = Setting where it != Setting(0)
data Unit { mtu: Mtu }'

refuses "$mtu
Unit is Settings { mtu as tolerance.defaults_to(0) }" 'mtu: Setting(none)' \
  "\`mtu\` can't hold its default, 0."

mtu="$mtu
Unit is Settings { mtu as tolerance.defaults_to(1500) }"

accepts "$mtu" 'mtu: Setting(none)' 'mtu: Setting(1500)'
build "$mtu" 'mtu: Setting(none)' 'mtu: Setting(576)'
prints 'mtu: baseline absent, reported 576 (exact; default 1500)'

# A default has to pass each `where` between a field and its value, on either side of the optional.
# The type Ruled, which $1 defines, can hold the default $2 but not $3, however it's wrapped.
allows_only() {
  for type in 'Ruled' 'Box<Ruled>' 'Frozen<Ruled>' 'Outer' 'Lined' 'Loose'; do
    types="$kinds
type Setting<T> = distinct T
type Ruled = $1
type Outer = distinct Ruled
type Lined = distinct Box<Ruled>
Lined is Settings
type Loose = Outer where it == it"

    for holder in "data Item { x: $type }" "type Item = x($type) | y"; do
      start="$types
$holder
data Unit { items: List<Item> }
Item is Settings { x as tolerance.defaults_to"

      accepts "$start($2) }" 'items: []' 'items: []'
      refuses "$start($3) }" 'items: []' "\`x\` can't hold its default, $3."
    done
  done
}

allows_only 'Setting<Int?> where it.value != 0' '1' '0'
allows_only 'Setting<Box<Bool?>> where it.value.value != false' 'true' 'false'
allows_only 'Setting<Duplex?> where it.value != "half"' '"full"' '"half"'
allows_only 'Setting<Duplex?> where it.value != "half"' '"full"' '"auto"'
allows_only 'Load?' '100' '101'
