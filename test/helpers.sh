# What the scripts share. Each runs the built program, $PROGRAM, in an empty folder.

time_limit=0  # The seconds that each run may take, where 0 is no limit.

# Runs the program, saves what it prints in the files out and err, and checks its exit code.
expect_exit() {
  expected_code=$1
  shift
  code=0
  timeout "$time_limit" "$PROGRAM" "$@" > out 2> err || code=$?
  if [ "$code" != "$expected_code" ]; then
    echo "$*: expected exit code $expected_code, but got $code (124 is too slow): $(cat err)"
    exit 1
  fi
}

expect_text() {
  grep -qF -- "$2" "$1" || { echo "expected '$2' in $1, but got: $(tail -n 20 "$1")"; exit 1; }
}

# Takes a pattern for the report's last line, and the options.
expect_verdict() {
  verdict=$1
  shift
  expect_exit 0 "$@"
  tail -n 1 out | grep -q -- "$verdict" || { echo "$*: $(tail -n 1 out)"; exit 1; }
}

# Takes the options, and checks that the lines in the file clients get those in the file answers.
expect_answers() {
  expect_exit 0 --clients clients --answers "$@"
  cmp answers out
}
