#!/bin/sh
# Tests the output and exit codes of the built program, $PROGRAM. It runs in an empty folder.
set -eu
. "$(dirname "$0")/helpers.sh"

expect_exit 0
expect_text out '6 of 6 requests committed. The honest servers agree.'

# A liar in every site, and the loss of the leading site.
expect_exit 0 --liar 1.1=two-faced --liar 2.3=forger --liar 3.2=staller --outage 1@500ms..
expect_text out 'Finished at'
mv out first
expect_exit 0 --liar 1.1=two-faced --liar 2.3=forger --liar 3.2=staller --outage 1@500ms..
cmp first out

expect_exit 0 --sites 5 --interval 1s --cut 1,2@1.5s..
expect_text out 'but not everywhere'

expect_exit 1 --requests 30 --liar 1.1=two-faced --liar 1.2=two-faced
expect_text out 'A rule broke'

echo '1.5s ann 2 book mon-9' > day.txt
expect_exit 0 --clients day.txt --answers
expect_text out '#1 ann book mon-9: booked'

expect_exit 1 --clients day.txt --answers --liar 2.1=forger --liar 2.2=forger --liar 2.3=forger
expect_text err 'a wrong answer'

expect_exit 2 --clients missing.txt
expect_text err 'no such file'

expect_exit 0 --help
expect_text out usage

expect_exit 2 --sites 0
expect_text err 'at least 1'

# Output that can't be written is an error, though the run went well.
if [ -w /dev/full ]; then
  code=0
  "$PROGRAM" > /dev/full 2> err || code=$?
  [ "$code" = 3 ] || { echo "a full disk: expected exit code 3, but got $code"; exit 1; }
  expect_text err 'the output is incomplete'
fi
