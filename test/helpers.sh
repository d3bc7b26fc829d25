# Makes a program that adds this package, as a user's would, for the script that includes this.
# It also has the checks, messages and declarations that several scripts share.

package=$PWD
work=$(mktemp -d)
trap 'rm -rf "$work"' EXIT
cd "$work"
stet new app tool empty > /dev/null
cd app
stet add "$package" fleet/tolerance > /dev/null

## Checks

# Builds a program that has the declarations $1, and compares the Unit $2 with the Unit $3.
build() {
  cat > src/main.stet <<END
import fleet/tolerance { Settings, compare }
$1
fn main() {
  for drift in compare(Unit { $2 }, Unit { $3 }) { Console.print("{drift}") }
}
END
  stet build src/main.stet --dev -o tmp/app > log 2>&1
}

# The declarations $1, with the Unit $2, have to be refused with the message $3.
refuses() {
  if build "$1" "$2" "$2"; then echo "This was built: $1"; exit 1; fi
  grep -qF "$3" log || { cat log; exit 1; }
}

# The declarations $1 have to build, and the Unit $3 mustn't have drifted from the Unit $2.
accepts() {
  build "$1" "$2" "$3" || { cat log; exit 1; }
  report=$(tmp/app)
  test -z "$report" || { echo "$report"; exit 1; }
}

# The program that was just built has to print $1.
prints() {
  report=$(tmp/app)
  test "$report" = "$1" || { echo "This was reported: $report"; exit 1; }
}

# A field of the type $2, with the value $3, can't have the tolerance $1. Any import goes in $4.
refuses_field() {
  case $1 in :within*) message=$margin ;; *) message=$spellings ;; esac
  refuses "$4
data Unit { x: $2 }
Unit is Settings { x as $1 }" "x: $3" "$message"
}

# The field `x`, of the type $2, can't be declared as $1. The message is $3, and $4 has other types.
refuses_list() {
  refuses "$4
data Unit { x: $2? }
Unit is Settings { x as $1 }" 'x: none' "$3"
}

## Messages

margin='`x` has a margin, which is only for numbers.'
spellings='`x` has spellings, which are only for text.'
no_list='`x` is matched in any order, but it reaches no list.'

## Declarations

radio='data Radio { channel: u8, power: Int }
Radio is Settings { power as :within(2) }'

port='data Port { name: Text, slot: Int }
Port is Settings { name as :spellings(["eth0", "Ethernet0"]) }'

# These hold a Radio. A Chain and a Tree also hold themselves, ahead of it.
holders="$radio
data Holder<T> { first: Int, held: T }
type Choice<T> = nothing | both(Int, T)
type Loud = Radio where it.power > 10
type Spare = distinct Radio
data Chain { next: List<Chain>, radio: Radio }
type Tree = branch(List<Tree>) | leaf(Radio)"
