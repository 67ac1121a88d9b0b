#!/bin/sh
# Runs many storms, and some large ones, through the built program. It exits with 1 if the referee
# sees a rule broken.
set -eu
. "$(dirname "$0")/helpers.sh"

for seed in $(seq 1 25); do
  run storm --seed "$seed"
  run storm --seed "$seed" --depth 0 --tiles 10 --marker-life 0s --loss 50 --repeat 50 --late 20
  run storm --seed "$seed" --joins 3 --wipes 5 --retires 3
  run storm --seed "$seed" --joins 30 --wipes 30 --retires 60 --depth 1 --tiles 10 --outage 10s
done

run storm --tiles 1000000 --writes 100000
run storm --tiles 1000000 --writes 100000 --joins 2 --wipes 2 --retires 2 --outage 10s
run storm --mirrors 50
run storm --marker-life 24h --skew 1h
run storm --depth 15 --tiles 1152921504606846976 --writes 500
