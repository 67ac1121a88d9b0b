#!/bin/sh
# Tests the output and exit codes of the built program.
set -eu
here=$(dirname "$0")
. "$here/helpers.sh"

run play "$here/../examples/long-absence.txt"
diff "$here/long-absence.out" out
run play - < "$here/../examples/rivals.txt"

code=0
printf 'mirrors a b\nexpect a 0/0/0 withdrawn\n' | "$PROGRAM" play - > out 2> err || code=$?
test "$code" = 1
grep -qxF 'mirrors: line 2: found (absent)' err
