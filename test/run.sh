#!/bin/sh
# Tests the output and exit codes of the built program, $PROGRAM. It runs in an empty folder.
set -eu
here=$(dirname "$0")

"$PROGRAM" play "$here/../examples/long-absence.txt" > out
diff "$here/long-absence.out" out
"$PROGRAM" play - < "$here/../examples/rivals.txt" > out
grep -qx 'All rules held.' out

code=0
printf 'mirrors a b\nexpect a 0/0/0 withdrawn\n' | "$PROGRAM" play - > out 2> err || code=$?
test "$code" = 1
grep -qxF 'mirrors: line 2: found (absent)' err
