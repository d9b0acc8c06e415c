#!/bin/sh
# Runs the built program, $PROGRAM, on the example notebook. It runs in an empty folder.
set -eu
cp "$(dirname "$0")/../examples/eight-inch.txt" book

"$PROGRAM" readings book > out
test "$(grep -c 'left out' out)" = 1

"$PROGRAM" report book > out
grep -qx 'Polish ring 5 (outer side).' out

"$PROGRAM" progress book > out
test "$(tail -n 1 out)" = "The mirror isn't finished yet."

# The picture has to be well-formed XML, whatever a note holds.
printf 'session 2026-12-01 <&\001\357\277\277\npass coarse inward 1 2 3\n' | cat book - > odd
"$PROGRAM" chart odd > chart.svg
python3 -c 'import xml.dom.minidom; xml.dom.minidom.parse("chart.svg")'

"$PROGRAM" check book > out
grep -qx '1 agreed, 0 differed, 3 skipped' out

# Output that can't be written has its own exit code.
if test -w /dev/full; then
  for command in report progress; do
    status=0
    "$PROGRAM" "$command" book > /dev/full 2> err || status=$?
    test "$status" = 3
  done
fi
