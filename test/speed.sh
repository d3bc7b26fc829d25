#!/bin/sh
# Runs large lists of lookalikes through a built program. Each should take a few seconds at most,
# and the limit here leaves room for a slow machine.
set -e

work=$(mktemp -d)
trap 'rm -rf "$work"' EXIT
stet build bench/main.stet -o "$work/bench" > "$work/log" 2>&1 || { cat "$work/log"; exit 1; }

run() {
  timeout 20 "$work/bench" "$1" "$2" > "$work/report" || { echo "$1 $2 didn't finish"; exit 1; }
}

# The input $1, at the size $2, has to give the report $3.
reports() {
  run "$1" "$2"
  test "$(cat "$work/report")" = "$3" || { echo "$1 $2 gave:"; head "$work/report"; exit 1; }
}

gained() {
  echo "rules[{action: \"allow\"} #5001].hosts[\"$1\"]: baseline missing, reported \"$1\" (exact)"
}

reports rule-gains 10000 "$(gained 8.8.8.8)"
reports rule-gains-reversed 10000 "$(gained 1.1.1.1)"

reports levels-off 10000 "$(
  seq 1 10 9991 | sed 's/.*/levels[item #&]: baseline 0, reported 12 (±2)/; s/ #1]/]/'
)"

reports power-changes 100 'radios[{}].power: baseline 0, reported 5 (±2)'
reports radios-same 40000 ''
