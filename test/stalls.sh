#!/bin/sh
# Runs on large maps, each of which has to take about as long as a simpler one with the same work.
# They count processor time, which depends less than the clock on what else the machine is doing.
set -eu
. "$(dirname "$0")/helpers.sh"

# map MIRRORS COUNT
# Prints a script that begins with these mirrors, the first of which publishes that many tiles.
map() {
  echo "mirrors $1"
  seq 0 $(($2 - 1)) | sed 's|.*|publish a 20/&/0 r|'
}

# play STEPS OPTION...
# Plays the file `start` and then these steps, which have ; between them.
play() {
  { cat start; echo "$1" | tr ';' '\n'; } > script
  shift
  run play script "$@"
}

# time_allowed STEPS OPTION...
# Plays the steps, and prints three times the seconds that they took, plus two.
time_allowed() {
  (play "$@" && times > used) || give_up "failed: $*"

  # The second line from `times` has the program's user and system time, as in "1m2.5s 0m0.3s".
  tail -n 1 used | tr 'ms' '  ' | awk '{
    user_time = 60 * $1 + $2
    system_time = 60 * $3 + $4
    printf "%.0f\n", 3 * (user_time + system_time) + 2
  }'
}

# compare SIMPLER STEPS OPTION...
# Plays the simpler steps, and then the others in the time that those allow.
compare() {
  simpler=$1
  steps=$2
  shift 2
  limit=$(time_allowed "$simpler" "$@")
  (ulimit -t "$limit" && play "$steps" "$@") || give_up "failed, or took over $limit s: $steps"
}

# A mirror fills with a very large map, about as quickly on a faulty network as on a calm one. This
# takes as long as all the rest, so it runs beside them, in a folder of its own.
(
  mkdir largest
  cd largest
  { map 'a b' 400000; echo settle; } > start
  compare 'join c' 'join c; wait 1m; expect c serving' --depth 5
) &
largest=$!
trap wait EXIT

# A mirror fills over a faulty network, or from two peers at once.
{ map 'a b' 100000; echo settle; } > start
compare 'join c' 'join c; wait 3s; crash a; crash b; wait 1s' --depth 5
compare 'join c; crash a; crash b; wait 1s' 'join c; crash a; crash b; wait 1d' --depth 5

# A mirror is cut off partway through filling or leaving, and then nothing happens for months.
{ map 'a b' 10000; echo settle; } > start
compare 'join c; wait 0s; crash a; crash b; wait 90d' 'join c; wait 3s; crash a; crash b; wait 90d'
map 'a b c' 10000 > start
compare 'retire a; wait 0s; split a; wait 90d' 'retire a; wait 3s; split a; wait 90d'

# Tiles are updated one by one, with a settle after each.
{ map 'a b' 100000; echo settle; } > start
updates=$(seq 0 9999 | sed 's|.*|publish a 20/&/0 s; settle|')
compare "$(echo "$updates" | sed 's/settle/wait 1s/')" "$updates"

wait "$largest"
