#!/bin/sh
# Runs the built program on thirty fingerings and fifty bore sections. This is where the vector
# instructions themselves are compared with the plain version: a search tries thousands of layouts,
# each chosen from the pitches of earlier ones.
set -eu
examples=$(dirname "$0")/../examples

# Checks the printed holes from the outside, in hundredths of a millimeter: each edge is at least
# the default gap of 3 mm past the one above, and so is the foot.
expect_drillable() {
  awk -v expected="$2" '
    function units(mm) { return int(mm * 100 + 0.5) }
    $1 == "note" { exit }
    $1 == "mouth" || $1 ~ /^[0-9]+$/ {
      if ($1 != "mouth" && 2 * units($3) - units($2) < edge + 600) bad = 1
      if (2 * units($5) - units($2) < 600) bad = 1
      edge = 2 * units($3) + units($2)
      rows += 1
    }
    END { exit bad || rows != expected + 1 }' "$1"
}

"$PROGRAM" "$examples/keyed-flute.txt" > lanes
"$PROGRAM" --plain "$examples/keyed-flute.txt" > plain
diff plain lanes
expect_drillable lanes 12
[ "$(grep -c ' [xo]\{12\} ' lanes)" = 30 ]

# A search that's a hundred times as long does no better than this.
grep -q '^Remaining error: 10.5 cents RMS' lanes

# The same flute as a blank that's 30 mm too long is cut back to about its own length.
{ cat "$examples/keyed-flute.txt"; echo "bore 30 18"; echo "cut 575 635"; } > blank.txt
"$PROGRAM" blank.txt > cut
expect_drillable cut 12
grep -q '^Drilling plan for a tube of 605\.' cut
grep -q '^Remaining error: 10.5 cents RMS' cut
"$PROGRAM" --rounds 1 blank.txt > cut
"$PROGRAM" --rounds 1 --plain blank.txt | diff cut -

# The widest range that there can be.
printf '%s\n' "wall 3" "mouth 0.5 1" "bore 100000 19" "cut 1 100000" "hole 8" \
  "note D4 x" "note E4 o" | "$PROGRAM" --rounds 1 - > widest
expect_drillable widest 1
grep -q '^Remaining error: 0.0 cents RMS' widest

# A chart that's far too high crowds the holes together, and loses some notes.
sed 's/^hole .*/& at 0 1000/' "$examples/keyed-flute.txt" > crowded.txt
{ echo "a4 1100"; echo "note 30 xxxx xxxx xxxx"; } >> crowded.txt
for solver in "" --plain; do
  code=0
  "$PROGRAM" --rounds 4 $solver crowded.txt > "crowded$solver" || code=$?
  [ "$code" = 1 ]
done
diff crowded--plain crowded
expect_drillable crowded 12

# Fourteen notes fit in one row of lanes, and this bore's sections share their sines.
"$PROGRAM" --rounds 4 "$examples/measured-flute.txt" > measured
"$PROGRAM" --rounds 4 --plain "$examples/measured-flute.txt" | diff - measured
expect_drillable measured 6

# More holes and notes than are solved together, on a bore where no two sections share theirs.
awk 'BEGIN {
  print "wall 3"; print "mouth 17 10"
  for (i = 0; i < 60; i++) print "bore", (i % 3 ? 5 + i / 4 : 0.07), 19, 18.5
  for (i = 0; i < 17; i++) print "hole 6"
  for (n = 0; n < 34; n++) {
    fingering = ""
    for (i = 0; i < 17; i++) fingering = fingering (i < 17 - n % 17 ? "x" : "o")
    print "note", 310 * 2 ^ (n / 17), fingering
  }
}' > large.txt
"$PROGRAM" --rounds 0 large.txt > large
"$PROGRAM" --rounds 0 --plain large.txt | diff - large
expect_drillable large 17

# Prints how many finger holes aren't a whole number of half millimeters from the foot.
count_off_ruler() {
  awk '$1 == "note" { exit } $1 ~ /^[0-9]+$/ && $5 !~ /[05]0$/ { n += 1 } END { print n + 0 }' "$1"
}

# The keyed flute's cut is still a gain with a ruler, which has a tick for every hole.
echo "ruler 0.5" | cat blank.txt - | "$PROGRAM" --rounds 1 - > ruled
expect_drillable ruled 12
[ "$(head -n 3 ruled)" = "$(head -n 3 cut)" ]
[ "$(count_off_ruler ruled)" = 0 ]

# Each of these 200 holes has a tick in its range, but no room to get there, since they're packed
# between two that are already drilled.
awk 'BEGIN {
  print "wall 3"; print "mouth 17 10"; print "bore 900 19"; print "ruler 0.5"
  print "hole 1 at 36.2"
  for (i = 0; i < 200; i++) { print "hole 1 at", 40 + 4 * i, 40.4 + 4 * i; closed = closed "x" }
  print "hole 1 at 840.2"
  print "note 540 xx" closed
}' > packed.txt
"$PROGRAM" --rounds 0 packed.txt > packed
expect_drillable packed 202
[ "$(count_off_ruler packed)" = 202 ]

# The longest tube has room for about 25,000 holes. The `at` to blame is found among them all.
awk 'BEGIN {
  print "wall 3"; print "mouth 17 10"; print "bore 100000 19"
  for (i = 1; i <= 24990; i++) { print "hole 1 at", (i == 20000 ? 900 : 30 + 4 * i); closed = closed "x" }
  print "note D4", closed
}' > mistyped.txt
code=0
"$PROGRAM" mistyped.txt 2> refusal || code=$?
[ "$code" = 2 ]
grep -q "^flute: line 20003: the 'at' of hole 20000 leaves no room" refusal
