#!/bin/sh
# Checks that a tolerance or a way to match a list stops the build if it's in a Map's key.
# defaults.sh does that for a default.
set -e
. test/helpers.sh

## A margin or spellings

# The message for a key in which $1 declares a tolerance.
in_key() { echo "A Map's key can't have a tolerance, and \`$1\` declares one."; }

refuses "$radio
data Unit { loads: Map<Radio, Int> }" \
  'loads: Map.of_pairs([(Radio { channel: 6, power: 20 }, 1)])' "$(in_key power)"

refuses "$port
data Unit { loads: Map<Port, Int> }" \
  'loads: Map.of_pairs([(Port { name: "eth0", slot: 1 }, 1)])' "$(in_key name)"

# The tolerance may be anywhere in the key, even behind a type that's much like one without any.
for key in 'Radio' 'Radio?' 'Radio??' 'List<Radio>' '[Radio]' '[Radio; 2]' '(Radio, Int)' \
  '(Int, Radio)' 'Box<Radio>' 'Frozen<Radio>' 'Loud' 'Spare' 'Holder<Radio>' 'Choice<Radio>' \
  'Chain' 'Tree' '(Holder<Int>, Holder<Radio>)' '(Choice<(Int, Int)>, Choice<(Int, Radio)>)' \
  '(Box<Int>, Box<Radio>)' 'Holder<Holder<Choice<List<(Int, Box<Spare>?)>>>>'
do
  refuses "$holders
data Unit { x: Map<$key, Int> }" 'x: Map()' "$(in_key power)"
done

# The Map may be anywhere in the record, and needn't be there in either value.
for place in 'Loads' 'List<Loads>' '[Loads; 2]' '(Int, Loads)' 'Box<Loads>' 'Holder<Loads>' \
  'Choice<Loads>' 'Map<Int, Loads>' 'List<Map<(Int, Radio?), Int>>'
do
  refuses "$holders
type Loads = Map<Radio, Int>
data Unit { x: $place? }" 'x: none' "$(in_key power)"
done

# It may be any tolerance, on a field or on a case.
refuses_in_key() {
  refuses "data Name { first: Int, x: $2 }
Name is Settings { x as $1 }
data Unit { loads: Map<Name, Int> }" 'loads: Map()' "$(in_key x)"

  refuses "type Name = first | x($2)
Name is Settings { x as $1 }
data Unit { loads: List<Map<Name, Int>>? }" 'loads: none' "$(in_key x)"
}

refuses_in_key ':within(50)' 'Int'
refuses_in_key ':within(0)' 'List<u8>'
refuses_in_key ':spellings(["on", "ON"])' 'Text?'

## A list that's matched by name or in any order

list_in_key="A Map's key can't have a list that's matched by name or in any order, and \`x\` is one."

# A list of the type $2 can't be declared as $1 anywhere inside a Map's key.
refuses_list_in_key() {
  for key in 'Name' 'Holder<List<Name?>>' 'Mode'; do
    refuses "$holders
data Name { first: Int, x: $2 }
Name is Settings { x as $1 }
type Mode = first | x($2)
Mode is Settings { x as $1 }
data Unit { loads: Map<$key, Int> }" 'loads: Map()' "$list_in_key"
  done
}

refuses_list_in_key ':any_order' 'List<Int>'
refuses_list_in_key ':any_order_within(2)' 'List<Int>?'
refuses_list_in_key ':named_by(["first"])' 'List<Holder<Int>>'

## What a key may have

# What's skipped isn't compared, whether it's the Map, what holds the Map, or a part of the key.
accepts "$radio
data Unit { loads: Map<Radio, Int> }
Unit is Settings { skip loads }" \
  'loads: Map.of_pairs([(Radio { channel: 6, power: 20 }, 1)])' 'loads: Map()'

accepts "$radio
data Rack { loads: Map<Radio, Int> }
Rack is Settings { loads as :within(1) }
data Unit { rack: Rack? }
Unit is Settings { skip rack }" 'rack: Rack { loads: Map() }' 'rack: none'

accepts "$radio
data Bay { bank: Int, radio: Radio }
Bay is Settings { skip radio }
data Unit { loads: Map<Bay, Int> }" \
  'loads: Map.of_pairs([(Bay { bank: 1, radio: Radio { channel: 6, power: 20 } }, 1)])' \
  'loads: Map.of_pairs([(Bay { bank: 1, radio: Radio { channel: 7, power: 30 } }, 1)])'

# A key may say that it's exact, and may hold itself. The Map's own tolerance is for its values.
accepts 'data Name { n: Int, rest: List<Name>, tree: Tree }
Name is Settings { n as :exact }
type Tree = leaf(Int) | branch(List<Tree>)
Tree is Settings { leaf as :exact }
data Unit { loads: Map<Name, Int> }
Unit is Settings { loads as :within(2) }' \
  'loads: Map.of_pairs([(Name { n: 1, rest: [], tree: :leaf(1) }, 1)])' \
  'loads: Map.of_pairs([(Name { n: 1, rest: [], tree: :leaf(1) }, 3)])'

accepts 'type Nest = distinct List<Nest>
data Unit { loads: Map<Nest, Int> }' 'loads: Map()' 'loads: Map()'

accepts 'type Count = distinct Box<Count>?
data Unit { counts: Set<List<Count>> }' 'counts: Set()' 'counts: Set()'
