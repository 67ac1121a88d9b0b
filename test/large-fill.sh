#!/bin/sh
# A mirror fills with a very large map, about as quickly on a faulty network as on a calm one.
set -eu
. "$(dirname "$0")/timing.sh"

{ map 'a b' 400000; echo settle; } > start
measure 'join c' --depth 5
compare 'join c; wait 1m; expect c serving' --depth 5
