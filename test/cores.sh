#!/bin/sh
# The same design and options give the same plan on any number of cores. Stet's own tests run a
# parallel loop in order, so this is the only test in which descents read the memo at the same time.
set -eu
examples=$(dirname "$0")/../examples

expect_same_plans() {
  STET_CORES=1 "$PROGRAM" --rounds "$2" "$1" > one_core
  grep -q '^Remaining error' one_core
  for cores in 2 3 8; do
    STET_CORES=$cores "$PROGRAM" --rounds "$2" "$1" | diff one_core -
  done
}

# This search soon stops gaining, so its batches grow and its descents meet in the memo.
expect_same_plans "$examples/d-flute.txt" 100

# No layout plays this chart, and the search keeps finding better ones, so its plan depends on
# which starts were tried and in what order they were judged.
awk 'BEGIN {
  print "bore 600 19"; print "wall 3"; print "mouth 17 10"
  for (i = 0; i < 7; i++) print "hole", 5 + i * 3 % 7, "at 0 600"
  for (n = 1; n <= 12; n++) {
    fingering = ""
    for (i = 0; i < 7; i++) fingering = fingering (int(n * 37 / 2 ^ i) % 2 ? "x" : "o")
    print "note", 700 + n * 389 % 1300, fingering
  }
}' > hopeless.txt
"$PROGRAM" --rounds 4 hopeless.txt > early
expect_same_plans hopeless.txt 40
if cmp -s early one_core; then
  echo "the later rounds gained nothing, so this chart no longer tests their order"
  exit 1
fi

echo "cut 380 600" >> hopeless.txt
expect_same_plans hopeless.txt 4
