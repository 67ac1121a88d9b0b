#!/bin/sh
# A quiet round has to cost the same however much the mirrors hold. These runs wait for months with
# a large map. Each takes a few seconds, and would take many minutes if a round read all of it.
set -eu

run() {
  timeout 120 "$PROGRAM" "$@" > out || { echo "failed or too slow: $*"; exit 1; }
  grep -qx 'All rules held.' out
}

awk 'BEGIN {
  print "mirrors a b"
  for (x = 0; x < 60000; x++) {
    print "publish a 16/" x "/0 roads"
    if (x % 4) print "withdraw a 16/" x "/0"
  }

  print "settle"
  print "wait 90d"
}' > script

# The markers outlast the script's wait in the first run, and are gone for all of it in the second.
run play script --depth 5 --marker-life 180d
run play script --depth 5 --marker-life 1m
