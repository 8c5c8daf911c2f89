#!/bin/sh
# Pins where two long searches end, so that a change that's only for speed can't move a hole. This
# takes minutes on a development build, so run it as `stet build && slow/long_search.sh tmp/main`.
set -eu
program=$1
examples=$(dirname "$0")/../examples

expect_centers() {
  centers=$("$program" --rounds 4000 "$examples/$1" |
    awk '$1 ~ /^[0-9]+$/ { print $3 }' | paste -s -d ' ' -)
  [ "$centers" = "$2" ] || { echo "$1 has its holes at $centers"; exit 1; }
}

expect_centers measured-flute.txt "249.39 288.36 322.51 381.86 406.79 443.63"
expect_centers keyed-flute.txt \
  "286.01 304.71 327.95 348.70 370.94 395.92 419.49 446.23 474.00 504.86 536.63 568.53"
