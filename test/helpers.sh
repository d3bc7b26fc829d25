# Makes a program that adds this package, as a user's would, for the script that includes this.

package=$PWD
work=$(mktemp -d)
trap 'rm -rf "$work"' EXIT
cd "$work"
stet new app tool empty > /dev/null
cd app
stet add "$package" fleet/tolerance > /dev/null

# Builds a program that has the declarations $1, and compares the Unit $2 with the Unit $3.
build() {
  cat > src/main.stet <<END
import fleet/tolerance { Settings, compare }
$1
fn main() {
  for drift in compare(Unit { $2 }, Unit { $3 }) { Console.print("{drift}") }
}
END
  stet build src/main.stet --dev -o tmp/app > log 2>&1
}

# The declarations $1, with the Unit $2, have to be refused with the message $3.
refuses() {
  if build "$1" "$2" "$2"; then echo "This was built: $1"; exit 1; fi
  grep -qF "$3" log || { cat log; exit 1; }
}

# The declarations $1 have to build, and the Unit $3 mustn't have drifted from the Unit $2.
accepts() {
  build "$1" "$2" "$3" || { cat log; exit 1; }
  report=$(tmp/app)
  test -z "$report" || { echo "$report"; exit 1; }
}

# The program that was just built has to print $1.
prints() {
  report=$(tmp/app)
  test "$report" = "$1" || { echo "This was reported: $report"; exit 1; }
}
