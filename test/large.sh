#!/bin/sh
# Runs the built program, $PROGRAM, on long and wide plans.
set -eu
. "$(dirname "$0")/helpers.sh"

# Checks that the run finished, and that its order has this many requests, all different.
expect_order() {
  count=$1
  shift
  expect_verdict '^Finished' --requests "$count" "$@"
  distinct=$(awk '$2 ~ /^#/ { print $2 }' out | sort -u | wc -l)
  [ "$distinct" -eq "$count" ] || { echo "$*: $distinct distinct requests, not $count"; exit 1; }
}

# Every site has a liar, and a site and then a server come back after missing thousands of steps.
expect_order 30000 --interval 10ms --liar 1.1 --liar 2.2 --liar 3.3 \
  --outage 1@20s..120s --outage 2.4@150s..250s

expect_order 100000 --interval 0s
expect_order 20 --sites 200 --liar 1.1=forger --outage 1@500ms..

# Checks that each of this many clients, this many ms apart, books, looks up and cancels its own
# appointment, and that exactly one of them gets the one that they all want.
expect_bookings() {
  count=$1
  awk -v count="$count" -v gap="$2" 'BEGIN {
    for (n = 0; n < count; n++) {
      start = n * gap "ms c" n " " n % 3 + 1
      print start " book a" n "\n" start " who a" n "\n" start " cancel a" n "\n" start " book last"
    }
  }' > clients
  shift 2
  expect_exit 0 --clients clients --answers "$@"
  winner=$(awk '/ last: booked$/ { print $2; exit }' out)
  awk -v count="$count" -v winner="$winner" 'BEGIN {
    for (n = 0; n < count; n++) {
      print "#" 4 * n + 1 " c" n " book a" n ": booked"
      print "#" 4 * n + 2 " c" n " who a" n ": held by c" n
      print "#" 4 * n + 3 " c" n " cancel a" n ": cancelled"
      print "#" 4 * n + 4 " c" n " book last: " ("c" n == winner ? "booked" : "taken by " winner)
    }
  }' | cmp - out
}

expect_bookings 25000 0
expect_bookings 5000 20 --liar 1.1 --liar 2.2 --liar 3.3 --loss 5 --outage 1@20s..60s

# Checks that each of this many clients, this many ms apart, holds two appointments and books one,
# and that only that one is still theirs two minutes later.
expect_holds() {
  count=$1
  awk -v count="$count" -v gap="$2" 'BEGIN {
    for (n = 0; n < count; n++) {
      client = "ms c" n " " n % 3 + 1
      print n * gap client " hold a" n "\n" n * gap client " book a" n "\n" n * gap client " hold b" n
      print n * gap + 120000 client " who a" n "\n" n * gap + 120000 client " who b" n
    }
  }' > clients
  shift 2
  awk -v count="$count" 'BEGIN {
    for (n = 0; n < count; n++) {
      print "#" 5 * n + 1 " c" n " hold a" n ": on hold"
      print "#" 5 * n + 2 " c" n " book a" n ": booked"
      print "#" 5 * n + 3 " c" n " hold b" n ": on hold"
      print "#" 5 * n + 4 " c" n " who a" n ": held by c" n
      print "#" 5 * n + 5 " c" n " who b" n ": free"
    }
  }' > answers
  expect_answers "$@"
}

expect_holds 20000 0
expect_holds 2000 20 --liar 1.1 --liar 2.2 --liar 3.3 --loss 5 --outage 1@20s..60s
