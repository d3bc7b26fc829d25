#!/bin/sh
# Checks which fields can be matched in any order or by name, and what the build says of the others.
set -e
. test/helpers.sh

## In any order

refuses 'data Unit { x: Int }
Unit is Settings { x as :any_order }' 'x: 1' "$no_list"

# Only optionals, wrappers and a Map's values lead on to a list.
for type in 'Text' 'Box<Int>' 'Map<List<Int>, Int>' 'Set<List<Int>>' '(List<Int>, List<Int>)' \
  'Holder<List<Int>>' 'Choice<List<Int>>'
do
  refuses_list ':any_order' "$type" "$no_list" "$holders"
done

refuses_list ':any_order_within(2)' 'Int' "$no_list"
refuses_list ':any_order_spellings(["1"])' 'Text' "$no_list"
refuses_list ':any_order_within(2)' 'List<Text>' "$margin"
refuses_list ':any_order_within(2)' 'List<Radio>' "$margin" "$radio"
refuses_list ':any_order_spellings(["1"])' 'List<Int>' "$spellings"

for case in 'x' 'x(Int)' 'x(List<Int>, Int)'; do
  refuses "type Mode = $case | y
Mode is Settings { x as :any_order }
data Unit { mode: Mode }" 'mode: :y' "$no_list"
done

# A constant can be declared for several fields.
accepts 'const levels: tolerance.Tolerance = :any_order_within(1)
data Unit { x: List<Int>, y: List<Int> }
Unit is Settings { x as levels, y as levels }' 'x: [1, 5], y: []' 'x: [6, 2], y: []'

## By name

switch='data Port { name: Text, vlan: Int, power: Int, serial: Int }
Port is Settings { skip serial; power as :within(2) }
data Unit { ports: List<Port> }'

# `ports` can't be named by the fields $1, and the message ends with $2.
refuses_names() {
  refuses "$switch
Unit is Settings { ports as :named_by([$1]) }" 'ports: []' "\`ports\` is $2"
}

refuses_names '' 'matched by name, but no field is given.'
refuses_names '"nmae"' 'named by `nmae`, which isn'"'"'t a field of its items.'
refuses_names '"power"' 'named by `power`, which has a margin, on `power`.'
refuses_names '"serial"' 'named by `serial`, which is skipped.'
refuses_names '"name", "power", "vlan"' 'named by `power`'

for type in 'Int' 'Holder<Int>' 'Set<Holder<Int>>'; do
  refuses_list ':named_by(["first"])' "$type" '`x` is matched by name, but it reaches no list.' "$holders"
done

not_records="\`x\` is matched by name, but its items aren't records that are compared field by field."

for type in 'List<Int>' '[Int; 2]' '[Int]' 'Map<Int, List<Box<Int>>?>' 'List<Holder<Int>?>' \
  'List<List<Holder<Int>>>' 'List<Choice<Int>>' 'List<(Int, Int)>'
do
  refuses_list ':named_by(["first"])' "$type" "$not_records" "$holders"
done

refuses_list ':named_by(["year"])' 'List<time.Date>' "$not_records" 'import time'

## What a name may hold

# A name field of the type $1 is refused for having $2.
refuses_name_of() {
  refuses_list ':named_by(["first", "held"])' "List<Box<Holder<$1>>>" \
    "\`x\` is named by \`held\`, which has $2." "$holders
$port
data Bag { items: List<Int> }
Bag is Settings { items as :any_order }
type Rack = empty | items(List<Holder<Int>>)
Rack is Settings { items as :named_by([\"first\"]) }"
}

for place in 'T' 'T?' 'List<(Int, Box<T>)>' 'Choice<Holder<[T; 2]>>'; do
  inside() { echo "$place" | sed "s/T/$1/"; }
  refuses_name_of "$(inside 'Radio')" 'a margin, on `power`'
  refuses_name_of "$(inside 'Port')" 'spellings, on `name`'
  refuses_name_of "$(inside 'Map<Int, Int>')" 'a Map'
  refuses_name_of "$(inside 'Set<Int>')" 'a Set'
  refuses_name_of "$(inside 'Bag')" "a list that's matched by name or in any order, \`items\`"
  refuses_name_of "$(inside 'Rack')" "a list that's matched by name or in any order, \`items\`"
done

# A name may hold itself, and what's skipped or compared as its text isn't looked at.
accepts 'data Label { n: Int, rest: List<Label>, tags: Set<Int> }
Label is Settings { skip tags }
data Code { tags: Set<Int> }
Code is Shown { fn text(self) -> Text { "code" } }
Code is FromText { fn read(_text: Str) -> Code? { none } }
data Item { label: Label?, code: Code? }
data Unit { x: List<Item> }
Unit is Settings { x as :named_by(["label", "code"]) }' \
  'x: [Item { label: none, code: Code { tags: Set.of([1]) } }]' \
  'x: [Item { label: none, code: Code { tags: Set() } }]'
