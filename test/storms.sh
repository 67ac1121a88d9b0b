#!/bin/sh
# Runs many storms, and some large ones, through the built program. It exits with 1 if the referee
# sees a rule broken.
set -eu

storm() {
  "$PROGRAM" storm "$@" > out || { echo "failed: storm $*"; exit 1; }
  grep -qx 'All rules held.' out
}

for seed in $(seq 1 25); do
  storm --seed "$seed"
  storm --seed "$seed" --depth 0 --tiles 10 --marker-life 0s --loss 50 --repeat 50 --late 20
  storm --seed "$seed" --joins 3 --wipes 5 --retires 3
  storm --seed "$seed" --joins 30 --wipes 30 --retires 60 --depth 1 --tiles 10 --outage 10s
done

storm --tiles 1000000 --writes 100000
storm --tiles 1000000 --writes 100000 --joins 2 --wipes 2 --retires 2 --outage 10s
storm --mirrors 50
storm --marker-life 24h --skew 1h
storm --depth 15 --tiles 1152921504606846976 --writes 500
