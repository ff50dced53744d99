#!/bin/sh
# Checks that 100,000 requests take at most about a minute while the sites are evenly split. The gate
# doesn't run this, so run it by hand: PROGRAM=out/sitevote slow/even_split.sh
set -eu
. "$(dirname "$0")/../test/helpers.sh"
time_limit=70

PROGRAM=$(realpath "$PROGRAM")
folder=$(mktemp -d)
trap 'rm -r "$folder"' EXIT
cd "$folder"

expect_verdict ' 0 of 100,000 requests committed' --requests 100000 --sites 4 --cut 1,2
expect_verdict '^Finished' --requests 100000 --sites 4 --cut 1,2@1s..6h

# The cut lifts for just long enough to leave a large batch accepted and not committed.
expect_verdict '^Gave up' --requests 100000 --sites 4 --cut 1,2@1s..10000s --cut 1,2@10000.3s..
