#!/bin/sh
# Checks that a margin or spellings stop the build if they don't fit their field.
set -e
. test/helpers.sh

## A record that lends its private fields

build 'type Unit { power: Int, fan: Int }
Unit is Settings { may read; power as :within(2), fan as :within(2) }' \
  'power: 20, fan: 5' 'power: 23, fan: 7' || { cat log; exit 1; }
test "$(tmp/app)" = 'power: baseline 20, reported 23 (±2)'

## What a margin or spellings don't fit

refuses 'data Unit { x: Text? }
Unit is Settings { x as :within(2) }' 'x: none' "$margin"

refuses 'data Unit { x: List<Int> }
Unit is Settings { x as :spellings(["1"]) }' 'x: []' "$spellings"

refuses 'data Unit { x: Duration }
Unit is Settings { x as :within(2) }' 'x: 1s' "$margin"

refuses 'data Unit { x: (Int, Text) }
Unit is Settings { x as :within(2) }' 'x: (1, "")' "$margin"

refuses 'data Inner { n: Int }
data Unit { x: Inner }
Unit is Settings { x as :within(2) }' 'x: Inner { n: 1 }' "$margin"

refuses 'data Inner { x: Bool }
Inner is Settings { x as :within(2) }
data Unit { inner: List<Inner> }' 'inner: []' "$margin"

refuses 'type Mode = x(Int) | y
Mode is Settings { x as :spellings(["1"]) }
data Unit { mode: Mode }' 'mode: :y' "$spellings"

refuses 'type Mode = x | y(Int)
Mode is Settings { x as :within(2) }
data Unit { mode: Mode }' 'mode: :x' "$margin"

for tolerance in ':within(2)' ':spellings(["1"])'; do
  refuses_field "$tolerance" 'Bool' 'true'
  refuses_field "$tolerance" 'Moment' 'Moment.epoch()'
  refuses_field "$tolerance" 'Set<Int>' 'Set()'
  refuses_field "$tolerance" 'Set<Text>' 'Set()'
  refuses_field "$tolerance" 'Mode' ':on(1)' 'type Mode = on(Int) | off'
done

refuses_field ':within(2)' 'addr.Addr?' 'none' 'import addr'
refuses_field ':within(2)' 'time.Date?' 'none' 'import time'
refuses_field ':within(2)' 'Char' "'a'"
refuses_field ':within(2)' 'Map<Int, Text>' 'Map()'
refuses_field ':within(2)' '[Text; 1]' '[""]'
refuses_field ':within(2)' 'Box<Text>?' 'none'
refuses_field ':spellings(["1"])' 'F64' '1.0'
refuses_field ':spellings(["1"])' 'F32' '1.0'
refuses_field ':spellings(["1"])' 'Volts' '1.0' 'type Volts = Decimal(1)'
refuses_field ':spellings(["1"])' 'Map<Text, Int>' 'Map()'

# A case's tolerance has to fit its later parts too.
refuses 'type Mode = x(Int, Text) | y
Mode is Settings { x as :within(2) }
data Unit { mode: Mode }' 'mode: :y' "$margin"

# A skipped field doesn't shift what the later ones declare.
refuses 'data Unit { serial: Int, n: Int, x: Text }
Unit is Settings { skip serial; n as :within(2), x as :within(2) }' 'serial: 1, n: 1, x: ""' "$margin"
