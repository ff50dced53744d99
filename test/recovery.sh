#!/bin/sh
# Runs the built program, $PROGRAM, on long plans in which a site's third server comes back.
# Each takes a few seconds, and would take minutes if its time grew with the square of its length.
set -eu
. "$(dirname "$0")/helpers.sh"
time_limit=60

printf '%s\n' '0s ann 1 book a' '1h bob 3 book b' '181m cy 1 who b' > clients
printf '%s\n' '#1 ann book a: booked' '#2 bob book b: booked' '#3 cy who b: held by bob' > answers
expect_answers --outage 1.1@1s.. --outage 1.2@1s..3h --outage 2@3h..

expect_verdict '^Finished' --requests 30000 --outage 1.1@1s..3h --outage 1.2@1s..3h

# The third server has two days of steps to catch up on before its site can work.
printf '%s\n' '0s ann 1 book a' '48h bob 1 book b' > clients
printf '%s\n' '#1 ann book a: booked' '#2 bob book b: booked' > answers
expect_answers --sites 1 --outage 1.2@1s..48h --outage 1.1@47h.. --patience 5s
