#!/bin/sh
# Runs the built program, $PROGRAM, on the example.
set -eu
example=$(dirname "$0")/../example

"$PROGRAM" "$example/project.json" "$example/squares.csv" > out
diff "$example/report.txt" out

code=0
"$PROGRAM" "$example/project.json" missing 2> err || code=$?
[ "$code" = 2 ]
grep -q 'no such file or folder' err

# A report that doesn't fit on the disk mustn't pass for a whole one.
if [ -w /dev/full ]; then
  code=0
  "$PROGRAM" "$example/project.json" "$example/squares.csv" > /dev/full 2> err || code=$?
  [ "$code" = 3 ]
  grep -q 'the output is incomplete' err
fi

"$PROGRAM" --help | grep -q usage
