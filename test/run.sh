#!/bin/sh
# Tests the output and exit codes of the built program, $PROGRAM. It runs in an empty folder.
set -eu
examples=$(dirname "$0")/../examples

"$PROGRAM" play - < "$examples/tuesday.txt" > out
diff "$examples/tuesday.out" out

code=0
echo 'crash nobody' | "$PROGRAM" play - 2> err || code=$?
[ "$code" = 1 ]
grep -q 'line 1' err
