#!/bin/sh
# Builds programs that add this package, as a user's would, and checks that a tolerance which can't
# apply stops the build.
set -e

package=$PWD
work=$(mktemp -d)
trap 'rm -rf "$work"' EXIT
cd "$work"
stet new app tool empty > /dev/null
cd app
stet add "$package" fleet/tolerance > /dev/null

# Builds a program that has the declarations $1, and compares the Unit $2 with the Unit $3.
build() {
  cat > src/main.stet <<END
import fleet/tolerance { Settings, compare }
$1
fn main() {
  for drift in compare(Unit { $2 }, Unit { $3 }) { Console.print("{drift}") }
}
END
  stet build src/main.stet --dev -o tmp/app > log 2>&1
}

# The declarations $1, with the Unit $2, have to be refused with the message $3.
refuses() {
  if build "$1" "$2" "$2"; then echo "This was built: $1"; exit 1; fi
  grep -qF "$3" log || { cat log; exit 1; }
}

build 'type Unit { power: Int, fan: Int }
Unit is Settings { may read; power as :within(2), fan as :within(2) }' \
  'power: 20, fan: 5' 'power: 23, fan: 7' || { cat log; exit 1; }
test "$(tmp/app)" = 'power: baseline 20, reported 23 (±2)'

margin='`x` has a margin, which is only for numbers.'
spellings='`x` has spellings, which are only for text.'

refuses 'data Unit { x: Text? }
Unit is Settings { x as :within(2) }' 'x: none' "$margin"

refuses 'data Unit { x: List<Int> }
Unit is Settings { x as :spellings(["1"]) }' 'x: []' "$spellings"

refuses 'data Unit { x: Duration }
Unit is Settings { x as :within(2) }' 'x: 1s' "$margin"

refuses 'data Unit { x: (Int, Text) }
Unit is Settings { x as :within(2) }' 'x: (1, "")' "$margin"

refuses 'data Inner { n: Int }
data Unit { x: Inner }
Unit is Settings { x as :within(2) }' 'x: Inner { n: 1 }' "$margin"

refuses 'data Inner { x: Bool }
Inner is Settings { x as :within(2) }
data Unit { inner: List<Inner> }' 'inner: []' "$margin"

refuses 'type Mode = x(Int) | y
Mode is Settings { x as :spellings(["1"]) }
data Unit { mode: Mode }' 'mode: :y' "$spellings"

refuses 'type Mode = x | y(Int)
Mode is Settings { x as :within(2) }
data Unit { mode: Mode }' 'mode: :x' "$margin"

# A field of the type $2, with the value $3, can't have the tolerance $1. Any import goes in $4.
refuses_field() {
  case $1 in :within*) message=$margin ;; *) message=$spellings ;; esac
  refuses "$4
data Unit { x: $2 }
Unit is Settings { x as $1 }" "x: $3" "$message"
}

for tolerance in ':within(2)' ':spellings(["1"])'; do
  refuses_field "$tolerance" 'Bool' 'true'
  refuses_field "$tolerance" 'Moment' 'Moment.epoch()'
  refuses_field "$tolerance" 'Set<Int>' 'Set()'
  refuses_field "$tolerance" 'Set<Text>' 'Set()'
  refuses_field "$tolerance" 'Mode' ':on(1)' 'type Mode = on(Int) | off'
done

refuses_field ':within(2)' 'addr.Addr?' 'none' 'import addr'
refuses_field ':within(2)' 'time.Date?' 'none' 'import time'
refuses_field ':within(2)' 'Char' "'a'"
refuses_field ':within(2)' 'Map<Int, Text>' 'Map()'
refuses_field ':within(2)' '[Text; 1]' '[""]'
refuses_field ':within(2)' 'Box<Text>?' 'none'
refuses_field ':spellings(["1"])' 'F64' '1.0'
refuses_field ':spellings(["1"])' 'F32' '1.0'
refuses_field ':spellings(["1"])' 'Volts' '1.0' 'type Volts = Decimal(1)'
refuses_field ':spellings(["1"])' 'Map<Text, Int>' 'Map()'

# A case's tolerance has to fit its later parts too.
refuses 'type Mode = x(Int, Text) | y
Mode is Settings { x as :within(2) }
data Unit { mode: Mode }' 'mode: :y' "$margin"

radio='data Radio { channel: u8, power: Int }
Radio is Settings { power as :within(2) }'

port='data Port { name: Text, slot: Int }
Port is Settings { name as :spellings(["eth0", "Ethernet0"]) }'

# The message for a key in which $1 declares a tolerance.
in_key() { echo "A Map's key can't have a tolerance, and \`$1\` declares one."; }

refuses "$radio
data Unit { loads: Map<Radio, Int> }" \
  'loads: Map.of_pairs([(Radio { channel: 6, power: 20 }, 1)])' "$(in_key power)"

refuses "$port
data Unit { loads: Map<Port, Int> }" \
  'loads: Map.of_pairs([(Port { name: "eth0", slot: 1 }, 1)])' "$(in_key name)"
