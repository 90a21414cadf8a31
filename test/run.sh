#!/bin/sh
# Runs the built program, $PROGRAM, on the example. It starts in an empty folder.
set -eu
examples=$(dirname "$0")/../examples

"$PROGRAM" statement "$examples/council.json" > out
diff "$examples/statement.txt" out

"$PROGRAM" schedule - < "$examples/council.json" > out
diff "$examples/schedule.txt" out

code=0
"$PROGRAM" statement missing 2> err || code=$?
[ "$code" = 2 ]
grep -q 'no such file or folder' err

# A statement that couldn't be written mustn't pass for one that was.
if [ -w /dev/full ]; then
  code=0
  "$PROGRAM" statement "$examples/council.json" > /dev/full 2> err || code=$?
  [ "$code" = 3 ]
  grep -q 'the output is incomplete' err
fi
