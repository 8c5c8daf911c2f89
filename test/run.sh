#!/bin/sh
# Tests the output and exit codes of the built program, $PROGRAM. It runs in an empty folder.
set -eu
examples=$(dirname "$0")/../examples

"$PROGRAM" "$examples/d-flute.txt" > plan
grep -q '^Remaining error' plan
"$PROGRAM" - < "$examples/d-flute.txt" | diff plan -
"$PROGRAM" --help | grep -q usage

code=0
printf '\377' | "$PROGRAM" - > out 2> err || code=$?
[ "$code" = 2 ]
[ ! -s out ]
grep -q "isn't UTF-8" err
