#!/bin/sh
# Runs the built program, $PROGRAM, on long plans in which servers or sites are lost. Each takes a
# few seconds, and would take minutes if its time grew with the square of its length.
set -eu

run() {
  timeout 60 "$PROGRAM" "$@" > out 2> err || { echo "$*: exit code $?, where 124 is too slow"; exit 1; }
}

# Takes the clients' lines, their answers, and the options.
expect_answers() {
  printf "$1" > clients
  printf "$2" > expected
  shift 2
  run --clients clients --answers "$@"
  cmp expected out
}

expect_verdict() {
  verdict=$1
  shift
  run "$@"
  tail -n 1 out | grep -qF -- "$verdict" || { echo "$*: $(tail -n 1 out)"; exit 1; }
}

# A site has two working servers.
expect_answers '0s ann 1 book a\n8h bob 2 who a\n' \
  '#1 ann book a: booked\n#2 bob who a: held by ann\n' --outage 1.1 --outage 1.2
expect_answers '0s ann 1 book a\n3h bob 2 who a\n' \
  '#1 ann book a: booked\n#2 bob who a: held by ann\n' --outage 1.1 --outage 1.2
expect_answers '0s ann 1 book a\n1h bob 3 book b\n181m cy 1 who b\n' \
  '#1 ann book a: booked\n#2 bob book b: booked\n#3 cy who b: held by bob\n' \
  --outage 1.1@1s.. --outage 1.2@1s..3h --outage 2@3h..
expect_verdict '30,000 of 30,000 requests committed, but not everywhere' \
  --requests 30000 --liar 1.1=silent --outage 1.2
expect_verdict 'Finished' --requests 30000 --outage 1.1@1s..3h --outage 1.2@1s..3h

# No majority works.
expect_answers '0s ann 3 book a\n2s ann 3 cancel a\n1h bob 2 book b\n121m cy 1 who a\n' \
  '#1 ann book a: booked\n#2 ann cancel a: cancelled\n#3 bob book b: booked\n#4 cy who a: free\n' \
  --outage 1@1s..2h --outage 2@1s..
expect_verdict ' 0 of 100,000 requests committed' --requests 100000 --outage 1 --outage 2

# The cut begins once a minority has accepted a huge batch.
expect_verdict 'Finished' --requests 100000 --interval 0s --sites 4 --cut 1,2@170ms..4h
