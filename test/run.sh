#!/bin/sh
# Tests the output and exit codes of the built program, $PROGRAM. It runs in an empty folder.
set -eu

# Runs a command, saves what it prints in the files out and err, and checks its exit code.
expect_exit() {
  expected_code=$1
  shift
  code=0
  "$@" > out 2> err || code=$?
  if [ "$code" != "$expected_code" ]; then
    echo "$*: expected exit code $expected_code, but got $code: $(cat err)"
    exit 1
  fi
}

expect_text() {
  grep -qF -- "$2" "$1" || { echo "expected '$2' in $1, but got: $(cat "$1")"; exit 1; }
}

echo 'stakes 5' > site
expect_exit 0 "$PROGRAM" site
expect_text out '2 planned, 2 read, 0 omitted'

expect_exit 2 "$PROGRAM" missing
expect_text err 'no such file or folder'

expect_exit 0 "$PROGRAM" --help
expect_text out usage

# Output that can't be written mustn't pass for a finished survey.
expect_exit 3 sh -c '"$PROGRAM" site >&-'
expect_text err 'the output is incomplete'

# The file is saved even if the report can't be written.
expect_exit 3 sh -c '"$PROGRAM" site --save closed.csv >&-'
test "$(wc -l < closed.csv)" = 3

# Runs the program into a pipe that closes early, and checks its exit code. The report has to be
# more than the pipe holds, which can be a megabyte.
expect_exit_when_cut_off() {
  expected_code=$1
  shift
  { code=0; "$PROGRAM" "$@" 2> err || code=$?; echo "$code" > code; } | head -n 1 > out
  expect_text out Level
  test "$(cat code)" = "$expected_code" || { echo "$*: exit code $(cat code)"; exit 1; }
}

echo 'stakes 10000' > long
expect_exit_when_cut_off 141 long --levels 4 --save long.csv
test "$(wc -l < long.csv)" = 39971
expect_exit_when_cut_off 141 long --levels 5 --resume long.csv
test "$(wc -l < long.csv)" = 49956

# A closed pipe mustn't hide that the file wasn't saved.
expect_exit_when_cut_off 3 long --save nowhere/long.csv
expect_text err "couldn't be saved"
