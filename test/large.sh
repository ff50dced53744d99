#!/bin/sh
# Runs the built program, $PROGRAM, on long and wide plans.
set -eu

# Checks that the run finished, and that its order has this many requests, all different.
expect_order() {
  count=$1
  shift
  "$PROGRAM" --requests "$count" "$@" > out
  tail -n 1 out | grep -q '^Finished' || { echo "$*: $(tail -n 1 out)"; exit 1; }
  distinct=$(awk '$2 ~ /^#/ { print $2 }' out | sort -u | wc -l)
  [ "$distinct" -eq "$count" ] || { echo "$*: $distinct distinct requests, not $count"; exit 1; }
}

# Every site has a liar, and a site and then a server come back after missing thousands of steps.
expect_order 30000 --interval 10ms --liar 1.1 --liar 2.2 --liar 3.3 \
  --outage 1@20s..120s --outage 2.4@150s..250s

expect_order 100000 --interval 0s
expect_order 20 --sites 200 --liar 1.1=forger --outage 1@500ms..
