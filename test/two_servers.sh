#!/bin/sh
# Runs the built program, $PROGRAM, on long plans in which a site has just two working servers.
# Each takes a few seconds, and would take minutes if its time grew with the square of its length.
set -eu
. "$(dirname "$0")/helpers.sh"
time_limit=60

for later in 8h 3h; do
  printf '%s\n' '0s ann 1 book a' "$later bob 2 who a" > clients
  printf '%s\n' '#1 ann book a: booked' '#2 bob who a: held by ann' > answers
  expect_answers --outage 1.1 --outage 1.2
done

expect_verdict '30,000 of 30,000 requests committed, but not everywhere' \
  --requests 30000 --liar 1.1=silent --outage 1.2
