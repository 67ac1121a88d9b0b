#!/bin/sh
# A round's cost has to follow what happens in it, and not how much the mirrors hold. These runs go
# on for months with a large map. Each takes seconds, and would take minutes if a round read it all.
set -eu
. "$(dirname "$0")/helpers.sh"

awk 'BEGIN {
  print "mirrors a b"
  for (x = 0; x < 60000; x++) {
    print "publish a 16/" x "/0 roads"
    if (x % 4) print "withdraw a 16/" x "/0"
  }

  print "settle"
  print "wait 90d"
}' > script

# The markers outlast the script's wait in the first run, and are gone for all of it in the second.
run_within 120 play script --depth 5 --marker-life 180d
run_within 120 play script --depth 5 --marker-life 1m

# Here no round is quiet for long: markers are written one by one, and a month later purged that way.
awk 'BEGIN {
  print "mirrors a b"
  for (x = 0; x < 250000; x++) {
    print "publish a 18/" x "/0 roads"
    print "withdraw a 18/" x "/0"
    print "wait 2s"
  }
}' > script

run_within 120 play script --depth 5 --marker-life 30d
