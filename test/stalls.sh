#!/bin/sh
# Runs on large maps, each of which has to take about as long as a simpler one that does the same work.
set -eu
. "$(dirname "$0")/timing.sh"

# A mirror fills over a faulty network, or from two peers at once.
{ map 'a b' 100000; echo settle; } > start
measure 'join c' --depth 5
compare 'join c; wait 3s; crash a; crash b; wait 1s' --depth 5
measure 'join c; crash a; crash b; wait 1s' --depth 5
compare 'join c; crash a; crash b; wait 1d' --depth 5
