#!/bin/sh
# Runs on large maps, each of which has to take about as long as a simpler one with the same work.
set -eu
. "$(dirname "$0")/timing.sh"

# A mirror fills over a faulty network, or from two peers at once.
{ map 'a b' 100000; echo settle; } > start
measure 'join c' --depth 5
compare 'join c; wait 3s; crash a; crash b; wait 1s' --depth 5
measure 'join c; crash a; crash b; wait 1s' --depth 5
compare 'join c; crash a; crash b; wait 1d' --depth 5

# A mirror is cut off partway through filling or leaving, and then nothing happens for months.
{ map 'a b' 10000; echo settle; } > start
measure 'join c; wait 0s; crash a; crash b; wait 90d'
compare 'join c; wait 3s; crash a; crash b; wait 90d'
map 'a b c' 10000 > start
measure 'retire a; wait 0s; split a; wait 90d'
compare 'retire a; wait 3s; split a; wait 90d'

# Tiles are updated one by one, with a settle after each.
{ map 'a b' 100000; echo settle; } > start
updates=$(seq 0 9999 | sed 's|.*|publish a 20/&/0 s; settle|')
measure "$(echo "$updates" | sed 's/settle/wait 1s/')"
compare "$updates"
