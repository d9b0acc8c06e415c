#!/bin/sh
# Runs the built program, $PROGRAM, on the example notebook. It runs in an empty folder.
set -eu
cp "$(dirname "$0")/../examples/eight-inch.txt" book

"$PROGRAM" readings book > out
test "$(grep -c 'left out' out)" = 1

"$PROGRAM" report book > out
grep -qx 'Polish ring 5.' out
