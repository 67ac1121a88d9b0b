#!/bin/sh
# More runs like those in test/stalls.sh, which take too long for the gate. Run this in an empty
# folder, with the built program's path in PROGRAM.
set -eu
. "$(dirname "$0")/../test/timing.sh"

{ map 'a b' 400000; echo settle; } > start
measure 'join c' --depth 5
compare 'join c; wait 1m; expect c serving' --depth 5
