#!/bin/sh
# Checks that 100,000 requests take at most about a minute while the sites are evenly split. The gate
# doesn't run this, so run it by hand: PROGRAM=out/sitevote slow/even_split.sh
set -eu

expect_verdict() {
  verdict=$1
  shift
  timeout 70 "$PROGRAM" --requests 100000 --sites 4 "$@" | tail -n 1 | grep -qF -- "$verdict" ||
    { echo "$*: too slow, or the verdict doesn't say '$verdict'"; exit 1; }
}

expect_verdict ' 0 of 100,000 requests committed' --cut 1,2
expect_verdict 'Finished' --cut 1,2@1s..6h

# The cut lifts for just long enough to leave a large batch accepted and not committed.
expect_verdict 'Gave up' --cut 1,2@1s..10000s --cut 1,2@10000.3s..
