#!/bin/sh
# Runs the built program, $PROGRAM, on long plans in which no majority works.
# Each takes a few seconds, and would take minutes if its time grew with the square of its length.
set -eu
. "$(dirname "$0")/helpers.sh"
time_limit=60

printf '%s\n' '0s ann 3 book a' '2s ann 3 cancel a' '1h bob 2 book b' '121m cy 1 who a' > clients
printf '%s\n' '#1 ann book a: booked' '#2 ann cancel a: cancelled' '#3 bob book b: booked' \
  '#4 cy who a: free' > answers
expect_answers --outage 1@1s..2h --outage 2@1s..

expect_verdict ' 0 of 100,000 requests committed' --requests 100000 --outage 1 --outage 2

# The cut begins once a minority has accepted a huge batch.
expect_verdict '^Finished' --requests 100000 --interval 0s --sites 4 --cut 1,2@170ms..4h
