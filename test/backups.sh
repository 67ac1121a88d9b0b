#!/bin/sh
# Restores a large map from a backup that has lost writes in most of its leaves. The only images that
# travel afterward have to be those that the lost writes had replaced or withdrawn.
set -eu
. "$(dirname "$0")/helpers.sh"

awk 'BEGIN {
  print "mirrors a b"
  for (x = 0; x < 100000; x++) print "publish a 17/" x "/0 roads"
  print "settle"
  for (x = 0; x < 100000; x += 20) {
    print "publish a 17/" x "/0 lost"
    print "withdraw a 17/" x + 1 "/0"
    print "publish a 17/" x "/1 lost"
    print "17/" x "/0\n17/" x + 1 "/0" > "overwritten"
  }

  print "backup a\nwipe a\nrestore a from a"
}' > script

run_within 120 play script --trace
sed '1,/restore a from a/d' out > after
grep -qx ' *| tiles in the backup: 100000' after
test "$(grep -c '/0  *roads  *roads$' after)" = 100000
test "$(grep -c '/1  *(absent)  *(absent)$' after)" = 5000

grep -o 'image 17/[0-9/]*' after | cut -d ' ' -f 2 | sort -u > sent
sort overwritten | diff - sent
