#!/bin/sh
# Runs large lists of lookalikes through a built program. Each should take a few seconds at most,
# and the limit here leaves room for a slow machine.
set -e

work=$(mktemp -d)
trap 'rm -rf "$work"' EXIT
stet build bench/main.stet -o "$work/bench" > "$work/log" 2>&1 || { cat "$work/log"; exit 1; }

run() {
  timeout 20 "$work/bench" "$1" "$2" > "$work/report" || { echo "$1 $2 didn't finish"; exit 1; }
}

# The input $1, at the size $2, has to give the report $3.
reports() {
  run "$1" "$2"
  test "$(cat "$work/report")" = "$3" || { echo "$1 $2 gave:"; head "$work/report"; exit 1; }
}

gained() {
  echo "rules[{action: \"allow\"} #5001].hosts[\"$1\"]: baseline missing, reported \"$1\" (exact)"
}

reports rule-gains 10000 "$(gained 8.8.8.8)"
reports rule-gains-reversed 10000 "$(gained 1.1.1.1)"

reports levels-off 10000 "$(
  seq 1 10 9991 | sed 's/.*/levels[item #&]: baseline 0, reported 12 (±2)/; s/ #1]/]/'
)"

reports power-changes 100 'radios[{}].power: baseline 0, reported 5 (±2)'
reports radios-same 40000 ''

# Other lists of those kinds. Each sum is of the report that came of comparing every lookalike with
# all of the other side's, at 2695666. So it also holds the pairing to that, ties included.
#
# If a sum fails, compare the report with that of the last commit that passed, here GOOD:
#
#   git clone -q . tmp/good && git -C tmp/good checkout -q GOOD
#   (cd tmp/good && stet build bench/main.stet -o ../bench-good)
#   stet build bench/main.stet -o tmp/bench
#   tmp/bench-good NAME SIZE > tmp/good.txt
#   tmp/bench NAME SIZE | diff tmp/good.txt -
#
# Then lower SIZE while they still differ. Unless the bench's input or a rule has changed, more
# lines mean that the pairing no longer gives the fewest drifts, and as many mean that it leaves
# fewer unchanged or settles a tie another way. Take a new sum, from `tmp/bench NAME SIZE | cksum`,
# only if the change was meant.
while read -r name size sum; do
  run "$name" "$size"
  test "$(cksum < "$work/report")" = "$sum" ||
    { echo "$name $size gave another report. test/speed.sh says how to see what changed."; exit 1; }
done <<'END'
floats-off 10000 480996083 89633
levels-apart 10000 2610445105 47
levels-noisy 10000 1007415545 28121
links-edited 10000 1478778871 53916
links-unrelated 10000 987152432 350646
long-mixers-unrelated 10 3653450035 294887
long-radios-off 10000 1837641339 591299
mixers-edited 100 4091436352 70
mixers-unrelated 1000 2174741268 65
radios-off 100 2695988638 1468295
rules-alike 10000 203900981 938891
rules-all-gain 10000 203900981 938891
rules-edited 10000 540340155 118117
rules-unrelated 10000 471615089 8578741
small-groups 30000 2661864742 5235620
words-changed 10000 1755818463 523518
END
