#!/bin/sh
# Builds programs that add this package, as a user's would, and checks that a tolerance which can't
# apply stops the build.
set -e
. test/helpers.sh

build 'type Unit { power: Int, fan: Int }
Unit is Settings { may read; power as :within(2), fan as :within(2) }' \
  'power: 20, fan: 5' 'power: 23, fan: 7' || { cat log; exit 1; }
test "$(tmp/app)" = 'power: baseline 20, reported 23 (±2)'

margin='`x` has a margin, which is only for numbers.'
spellings='`x` has spellings, which are only for text.'

refuses 'data Unit { x: Text? }
Unit is Settings { x as :within(2) }' 'x: none' "$margin"

refuses 'data Unit { x: List<Int> }
Unit is Settings { x as :spellings(["1"]) }' 'x: []' "$spellings"

refuses 'data Unit { x: Duration }
Unit is Settings { x as :within(2) }' 'x: 1s' "$margin"

refuses 'data Unit { x: (Int, Text) }
Unit is Settings { x as :within(2) }' 'x: (1, "")' "$margin"

refuses 'data Inner { n: Int }
data Unit { x: Inner }
Unit is Settings { x as :within(2) }' 'x: Inner { n: 1 }' "$margin"

refuses 'data Inner { x: Bool }
Inner is Settings { x as :within(2) }
data Unit { inner: List<Inner> }' 'inner: []' "$margin"

refuses 'type Mode = x(Int) | y
Mode is Settings { x as :spellings(["1"]) }
data Unit { mode: Mode }' 'mode: :y' "$spellings"

refuses 'type Mode = x | y(Int)
Mode is Settings { x as :within(2) }
data Unit { mode: Mode }' 'mode: :x' "$margin"

# A field of the type $2, with the value $3, can't have the tolerance $1. Any import goes in $4.
refuses_field() {
  case $1 in :within*) message=$margin ;; *) message=$spellings ;; esac
  refuses "$4
data Unit { x: $2 }
Unit is Settings { x as $1 }" "x: $3" "$message"
}

for tolerance in ':within(2)' ':spellings(["1"])'; do
  refuses_field "$tolerance" 'Bool' 'true'
  refuses_field "$tolerance" 'Moment' 'Moment.epoch()'
  refuses_field "$tolerance" 'Set<Int>' 'Set()'
  refuses_field "$tolerance" 'Set<Text>' 'Set()'
  refuses_field "$tolerance" 'Mode' ':on(1)' 'type Mode = on(Int) | off'
done

refuses_field ':within(2)' 'addr.Addr?' 'none' 'import addr'
refuses_field ':within(2)' 'time.Date?' 'none' 'import time'
refuses_field ':within(2)' 'Char' "'a'"
refuses_field ':within(2)' 'Map<Int, Text>' 'Map()'
refuses_field ':within(2)' '[Text; 1]' '[""]'
refuses_field ':within(2)' 'Box<Text>?' 'none'
refuses_field ':spellings(["1"])' 'F64' '1.0'
refuses_field ':spellings(["1"])' 'F32' '1.0'
refuses_field ':spellings(["1"])' 'Volts' '1.0' 'type Volts = Decimal(1)'
refuses_field ':spellings(["1"])' 'Map<Text, Int>' 'Map()'

# A case's tolerance has to fit its later parts too.
refuses 'type Mode = x(Int, Text) | y
Mode is Settings { x as :within(2) }
data Unit { mode: Mode }' 'mode: :y' "$margin"

radio='data Radio { channel: u8, power: Int }
Radio is Settings { power as :within(2) }'

port='data Port { name: Text, slot: Int }
Port is Settings { name as :spellings(["eth0", "Ethernet0"]) }'

# The message for a key in which $1 declares a tolerance.
in_key() { echo "A Map's key can't have a tolerance, and \`$1\` declares one."; }

refuses "$radio
data Unit { loads: Map<Radio, Int> }" \
  'loads: Map.of_pairs([(Radio { channel: 6, power: 20 }, 1)])' "$(in_key power)"

refuses "$port
data Unit { loads: Map<Port, Int> }" \
  'loads: Map.of_pairs([(Port { name: "eth0", slot: 1 }, 1)])' "$(in_key name)"

# These hold a Radio. A Chain and a Tree also hold themselves, ahead of it.
holders="$radio
data Holder<T> { first: Int, held: T }
type Choice<T> = nothing | both(Int, T)
type Loud = Radio where it.power > 10
type Spare = distinct Radio
data Chain { next: List<Chain>, radio: Radio }
type Tree = branch(List<Tree>) | leaf(Radio)"

# The tolerance may be anywhere in the key, even behind a type that's much like one without any.
for key in 'Radio' 'Radio?' 'Radio??' 'List<Radio>' '[Radio]' '[Radio; 2]' '(Radio, Int)' \
  '(Int, Radio)' 'Box<Radio>' 'Frozen<Radio>' 'Loud' 'Spare' 'Holder<Radio>' 'Choice<Radio>' \
  'Chain' 'Tree' '(Holder<Int>, Holder<Radio>)' '(Choice<(Int, Int)>, Choice<(Int, Radio)>)' \
  '(Box<Int>, Box<Radio>)' 'Holder<Holder<Choice<List<(Int, Box<Spare>?)>>>>'
do
  refuses "$holders
data Unit { x: Map<$key, Int> }" 'x: Map()' "$(in_key power)"
done

# The Map may be anywhere in the record, and needn't be there in either value.
for place in 'Loads' 'List<Loads>' '[Loads; 2]' '(Int, Loads)' 'Box<Loads>' 'Holder<Loads>' \
  'Choice<Loads>' 'Map<Int, Loads>' 'List<Map<(Int, Radio?), Int>>'
do
  refuses "$holders
type Loads = Map<Radio, Int>
data Unit { x: $place? }" 'x: none' "$(in_key power)"
done

# It may be any tolerance, on a field or on a case.
refuses_in_key() {
  refuses "data Name { first: Int, x: $2 }
Name is Settings { x as $1 }
data Unit { loads: Map<Name, Int> }" 'loads: Map()' "$(in_key x)"

  refuses "type Name = first | x($2)
Name is Settings { x as $1 }
data Unit { loads: List<Map<Name, Int>>? }" 'loads: none' "$(in_key x)"
}

refuses_in_key ':within(50)' 'Int'
refuses_in_key ':within(0)' 'List<u8>'
refuses_in_key ':spellings(["on", "ON"])' 'Text?'

# What's skipped isn't compared, whether it's the Map, what holds the Map, or a part of the key.
accepts "$radio
data Unit { loads: Map<Radio, Int> }
Unit is Settings { skip loads }" \
  'loads: Map.of_pairs([(Radio { channel: 6, power: 20 }, 1)])' 'loads: Map()'

accepts "$radio
data Rack { loads: Map<Radio, Int> }
Rack is Settings { loads as :within(1) }
data Unit { rack: Rack? }
Unit is Settings { skip rack }" 'rack: Rack { loads: Map() }' 'rack: none'

accepts "$radio
data Bay { bank: Int, radio: Radio }
Bay is Settings { skip radio }
data Unit { loads: Map<Bay, Int> }" \
  'loads: Map.of_pairs([(Bay { bank: 1, radio: Radio { channel: 6, power: 20 } }, 1)])' \
  'loads: Map.of_pairs([(Bay { bank: 1, radio: Radio { channel: 7, power: 30 } }, 1)])'

# A key may say that it's exact, and may hold itself. The Map's own tolerance is for its values.
accepts 'data Name { n: Int, rest: List<Name>, tree: Tree }
Name is Settings { n as :exact }
type Tree = leaf(Int) | branch(List<Tree>)
Tree is Settings { leaf as :exact }
data Unit { loads: Map<Name, Int> }
Unit is Settings { loads as :within(2) }' \
  'loads: Map.of_pairs([(Name { n: 1, rest: [], tree: :leaf(1) }, 1)])' \
  'loads: Map.of_pairs([(Name { n: 1, rest: [], tree: :leaf(1) }, 3)])'

accepts 'type Nest = distinct List<Nest>
data Unit { loads: Map<Nest, Int> }' 'loads: Map()' 'loads: Map()'

accepts 'type Count = distinct Box<Count>?
data Unit { counts: Set<List<Count>> }' 'counts: Set()' 'counts: Set()'

# The field `x`, of the type $2, can't be declared as $1. The message is $3, and $4 has other types.
refuses_list() {
  refuses "$4
data Unit { x: $2? }
Unit is Settings { x as $1 }" 'x: none' "$3"
}

no_list='`x` is matched in any order, but it reaches no list.'

refuses 'data Unit { x: Int }
Unit is Settings { x as :any_order }' 'x: 1' "$no_list"

# Only optionals, wrappers and a Map's values lead on to a list.
for type in 'Text' 'Box<Int>' 'Map<List<Int>, Int>' 'Set<List<Int>>' '(List<Int>, List<Int>)' \
  'Holder<List<Int>>' 'Choice<List<Int>>'
do
  refuses_list ':any_order' "$type" "$no_list" "$holders"
done

refuses_list ':any_order_within(2)' 'Int' "$no_list"
refuses_list ':any_order_spellings(["1"])' 'Text' "$no_list"
refuses_list ':any_order_within(2)' 'List<Text>' "$margin"
refuses_list ':any_order_within(2)' 'List<Radio>' "$margin" "$radio"
refuses_list ':any_order_spellings(["1"])' 'List<Int>' "$spellings"

for case in 'x' 'x(Int)' 'x(List<Int>, Int)'; do
  refuses "type Mode = $case | y
Mode is Settings { x as :any_order }
data Unit { mode: Mode }" 'mode: :y' "$no_list"
done

list_in_key="A Map's key can't have a list that's matched by name or in any order, and \`x\` is one."

# A list of the type $2 can't be declared as $1 anywhere inside a Map's key.
refuses_list_in_key() {
  for key in 'Name' 'Holder<List<Name?>>' 'Mode'; do
    refuses "$holders
data Name { first: Int, x: $2 }
Name is Settings { x as $1 }
type Mode = first | x($2)
Mode is Settings { x as $1 }
data Unit { loads: Map<$key, Int> }" 'loads: Map()' "$list_in_key"
  done
}

refuses_list_in_key ':any_order' 'List<Int>'
refuses_list_in_key ':any_order_within(2)' 'List<Int>?'
refuses_list_in_key ':named_by(["first"])' 'List<Holder<Int>>'

# A constant can be declared for several fields.
accepts 'const levels: tolerance.Tolerance = :any_order_within(1)
data Unit { x: List<Int>, y: List<Int> }
Unit is Settings { x as levels, y as levels }' 'x: [1, 5], y: []' 'x: [6, 2], y: []'

switch='data Port { name: Text, vlan: Int, power: Int, serial: Int }
Port is Settings { skip serial; power as :within(2) }
data Unit { ports: List<Port> }'

# `ports` can't be named by the fields $1, and the message ends with $2.
refuses_names() {
  refuses "$switch
Unit is Settings { ports as :named_by([$1]) }" 'ports: []' "\`ports\` is $2"
}

refuses_names '' 'matched by name, but no field is given.'
refuses_names '"nmae"' 'named by `nmae`, which isn'"'"'t a field of its items.'
refuses_names '"power"' 'named by `power`, which has a margin, on `power`.'
refuses_names '"serial"' 'named by `serial`, which is skipped.'
refuses_names '"name", "power", "vlan"' 'named by `power`'

for type in 'Int' 'Holder<Int>' 'Set<Holder<Int>>'; do
  refuses_list ':named_by(["first"])' "$type" '`x` is matched by name, but it reaches no list.' "$holders"
done

not_records="\`x\` is matched by name, but its items aren't records that are compared field by field."

for type in 'List<Int>' '[Int; 2]' '[Int]' 'Map<Int, List<Box<Int>>?>' 'List<Holder<Int>?>' \
  'List<List<Holder<Int>>>' 'List<Choice<Int>>' 'List<(Int, Int)>'
do
  refuses_list ':named_by(["first"])' "$type" "$not_records" "$holders"
done

refuses_list ':named_by(["year"])' 'List<time.Date>' "$not_records" 'import time'

# A name field of the type $1 is refused for having $2.
refuses_name_of() {
  refuses_list ':named_by(["first", "held"])' "List<Box<Holder<$1>>>" \
    "\`x\` is named by \`held\`, which has $2." "$holders
$port
data Bag { items: List<Int> }
Bag is Settings { items as :any_order }
type Rack = empty | items(List<Holder<Int>>)
Rack is Settings { items as :named_by([\"first\"]) }"
}

for place in 'T' 'T?' 'List<(Int, Box<T>)>' 'Choice<Holder<[T; 2]>>'; do
  inside() { echo "$place" | sed "s/T/$1/"; }
  refuses_name_of "$(inside 'Radio')" 'a margin, on `power`'
  refuses_name_of "$(inside 'Port')" 'spellings, on `name`'
  refuses_name_of "$(inside 'Map<Int, Int>')" 'a Map'
  refuses_name_of "$(inside 'Set<Int>')" 'a Set'
  refuses_name_of "$(inside 'Bag')" "a list that's matched by name or in any order, \`items\`"
  refuses_name_of "$(inside 'Rack')" "a list that's matched by name or in any order, \`items\`"
done

# A name may hold itself, and what's skipped or compared as its text isn't looked at.
accepts 'data Label { n: Int, rest: List<Label>, tags: Set<Int> }
Label is Settings { skip tags }
data Code { tags: Set<Int> }
Code is Shown { fn text(self) -> Text { "code" } }
Code is FromText { fn read(_text: Str) -> Code? { none } }
data Item { label: Label?, code: Code? }
data Unit { x: List<Item> }
Unit is Settings { x as :named_by(["label", "code"]) }' \
  'x: [Item { label: none, code: Code { tags: Set.of([1]) } }]' \
  'x: [Item { label: none, code: Code { tags: Set() } }]'

link='data Link { name: Text, mtu: Int? }
Link is Settings { mtu as tolerance.defaults_to(1500) }
type Mode = off | mtu(Int?)
Mode is Settings { mtu as tolerance.defaults_to(1500, :within(8)) }'

# A default can't be anywhere inside an item's name or a Map's key.
refuses_list ':named_by(["mtu"])' 'List<Link>' \
  '`x` is named by `mtu`, which has a default, on `mtu`.' "$link"

for holder in 'Link' 'List<(Int, Link?)>' 'Mode'; do
  refuses_list ':named_by(["held"])' "List<Holder<$holder>>" \
    '`x` is named by `held`, which has a default, on `mtu`.' "$holders
$link"

  refuses "$link
data Unit { loads: Map<$holder, Int> }" 'loads: Map()' \
    "A Map's key can't have a default, and \`mtu\` declares one."
done

# It may be beside the name, or in a Map's values.
accepts "$link
data Unit { links: List<Link>, slots: Map<Int, Mode> }
Unit is Settings { links as :named_by([\"name\"]) }" \
  'links: [Link { name: "a", mtu: 1500 }], slots: Map.of_pairs([(1, Mode.mtu(none))])' \
  'links: [Link { name: "a", mtu: none }], slots: Map.of_pairs([(1, Mode.mtu(1492))])'

kinds='import addr
import time
type Volts = Decimal(0)
type Dbm = distinct i8
type Percent = Int where 0 <= it <= 100
type Load = distinct Percent
type Width = Int where it % 20 == 0
type Duplex = Text where it == "half" or it == "full"
type Loopback = addr.Addr where "{it}".starts_with("127.")
type Link = up | down
data Inner { n: Int? }'

# The field `x`, of the type $1, can't be declared as `defaults_to($2)`. The message ends with $3.
refuses_default() {
  refuses "$kinds
data Item { x: $1 }
Item is Settings { x as tolerance.defaults_to($2) }
data Unit { items: List<Item> }" 'items: []' "\`x\` $3."
}

not_optional="has a default, but it isn't optional"

for type in 'Int' 'Percent' 'Box<Int>' 'List<Int?>' '[Int?; 1]' '[Int?]' 'Set<Int?>' \
  'Map<Int, Int?>' '(Int?, Int?)' 'Inner' 'addr.Addr'
do
  refuses_default "$type" '1' "$not_optional"
done

for case in 'x' 'x(Int)' 'x(Int?, Int)'; do
  refuses "type Mode = $case | y
Mode is Settings { x as tolerance.defaults_to(1) }
data Unit { mode: Mode }" 'mode: :y' "\`x\` $not_optional."
done

not_single="has a default, but it doesn't hold an integer, a text or a Bool"

for type in 'Int??' 'Box<Int?>?' 'List<Int?>?' '(Int, Int)?' 'Inner?' 'F32?' 'Volts?' 'Moment?'; do
  refuses_default "$type" '1' "$not_single"
done

refuses_default 'F64?' '1.5' "$not_single"
refuses_default 'Duration?' '1s' "$not_single"
refuses_default 'Link?' '"up"' "$not_single"

for default in '"auto"' '"1"' 'true' '1.0' '[1]'; do
  refuses_default 'Int?' "$default" "holds an integer, but its default isn't one"
done

refuses_default 'Dbm?' '"auto"' "holds an integer, but its default isn't one"
refuses_default 'Bool?' '1' "holds a Bool, but its default isn't one"

for type in 'Text?' 'Str?' 'Char?' 'addr.Addr?'; do
  refuses_default "$type" '1' "holds a text, but its default isn't one"
done

# The type $1 can't hold the default $2, which prints as $3 if that's given.
refuses_value() { refuses_default "$1?" "$2" "can't hold its default, ${3:-$2}"; }

refuses_value 'u8' '256'
refuses_value 'u16' '65536'
refuses_value 'u32' '-1'
refuses_value 'u64' '-1'
refuses_value 'i8' '128'
refuses_value 'i16' '-32769'
refuses_value 'i32' '2147483648'
refuses_value 'Int' 'u64.max_value()' '18446744073709551615'
refuses_value 'Dbm' '128'
refuses_value 'Percent' '101'
refuses_value 'Box<Load>' '-1'
refuses_value 'Width' '30'
refuses_value 'Duplex' '"auto"'
refuses_value 'Char' '"ab"'
refuses_value 'Char' '""'
refuses_value 'time.Date' '"never"'
refuses_value 'Loopback' '"10.0.0.1"'

# No address would ever match this, since each is compared as it prints.
refuses_default 'addr.Addr?' '"0::1"' 'has the default "0::1", which has to be written as "::1"'

# The tolerance that goes with a default has to fit too.
refuses_default 'Text?' '"a", :within(2)' 'has a margin, which is only for numbers'
refuses_default 'Int?' '1, :spellings(["1"])' 'has spellings, which are only for text'
refuses_default 'Int?' '1, :any_order' 'is matched in any order, but it reaches no list'
refuses_default 'Int?' '1, tolerance.defaults_to(2)' 'has two defaults'

accepts "$kinds
data Unit { a: u8?, b: Width?, c: Duplex?, d: Loopback?, e: Frozen<Load>? }
Unit is Settings {
  a as tolerance.defaults_to(255), b as tolerance.defaults_to(40)
  c as tolerance.defaults_to(\"full\"), d as tolerance.defaults_to(\"127.0.0.1\")
  e as tolerance.defaults_to(0)
}" 'a: 255, b: 40, c: "full", d: none, e: none' 'a: none, b: none, c: none, d: none, e: none'

mtu='type Setting = distinct Int?
type Mtu = Setting where it != Setting(0)
data Unit { mtu: Mtu }'

refuses "$mtu
Unit is Settings { mtu as tolerance.defaults_to(0) }" 'mtu: Setting(none)' \
  "\`mtu\` can't hold its default, 0."

mtu="$mtu
Unit is Settings { mtu as tolerance.defaults_to(1500) }"

accepts "$mtu" 'mtu: Setting(none)' 'mtu: Setting(1500)'
build "$mtu" 'mtu: Setting(none)' 'mtu: Setting(576)'
prints 'mtu: baseline absent, reported 576 (exact; default 1500)'

# A default has to pass each `where` between a field and its value, on either side of the optional.
# The type Ruled, which $1 defines, can hold the default $2 but not $3, however it's wrapped.
allows_only() {
  for type in 'Ruled' 'Box<Ruled>' 'Frozen<Ruled>' 'Outer' 'Lined' 'Loose'; do
    types="$kinds
type Setting<T> = distinct T
type Ruled = $1
type Outer = distinct Ruled
type Lined = distinct Box<Ruled>
Lined is Settings
type Loose = Outer where it == it"

    for holder in "data Item { x: $type }" "type Item = x($type) | y"; do
      start="$types
$holder
data Unit { items: List<Item> }
Item is Settings { x as tolerance.defaults_to"

      accepts "$start($2) }" 'items: []' 'items: []'
      refuses "$start($3) }" 'items: []' "\`x\` can't hold its default, $3."
    done
  done
}

allows_only 'Setting<Int?> where it.value != 0' '1' '0'
allows_only 'Setting<Box<Bool?>> where it.value.value != false' 'true' 'false'
allows_only 'Setting<Duplex?> where it.value != "half"' '"full"' '"half"'
allows_only 'Setting<Duplex?> where it.value != "half"' '"full"' '"auto"'
allows_only 'Load?' '100' '101'

# What's declared on a type that holds itself has to fit every other value in it.
refuses_field ':within(2)' 'Tree' 'Tree([])' 'type Tree = distinct List<Tree>'
refuses_field ':within(2)' 'Tree' 'Tree([])' 'type Tree = distinct List<(Int, Tree, Text)>'
refuses_field ':spellings(["1"])' 'Tree' 'Tree([])' 'type Tree = distinct List<(Tree, Int)>'
refuses_list ':any_order' 'Tree' "$no_list" 'type Tree = distinct Map<Text, Tree>'
