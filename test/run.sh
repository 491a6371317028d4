#!/bin/sh
# Tests the output and exit codes of the built program, $PROGRAM. It runs in an empty folder.
set -eu

# Runs a command, saves what it prints in the files out and err, and checks its exit code.
expect_exit() {
  expected_code=$1
  shift
  code=0
  "$@" > out 2> err || code=$?
  if [ "$code" != "$expected_code" ]; then
    echo "$*: expected exit code $expected_code, but got $code: $(cat err)"
    exit 1
  fi
}

expect_text() {
  grep -qF -- "$2" "$1" || { echo "expected '$2' in $1, but got: $(cat "$1")"; exit 1; }
}

expect_readme_to_show() {
  printf '%s\n' "$1" > printed
  expect_exit 1 grep -vxFf "$here/../README.md" printed
}

here=$(dirname "$0")
study=$here/../examples/study.json

expect_exit 0 "$PROGRAM" sweep "$study" --step 5 --top 5
diff "$here/expected/report_of_the_example.txt" out

expect_exit 0 "$PROGRAM" curve "$study" 25 30 45
diff "$here/expected/curve_of_a_passing_blend.txt" out

# README.md shows all that its first two examples print, and the list that its third ends with.
expect_exit 0 "$PROGRAM" sweep "$study" --top 3
expect_readme_to_show "$(cat out)"
expect_exit 0 "$PROGRAM" sweep "$here/../examples/plant.json" --step 5 --tradeoff
expect_readme_to_show "$(cat out)"
expect_exit 0 "$PROGRAM" sweep "$study" --step 5 --top 5 --f2
expect_readme_to_show "$(tail -n 6 out)"

expect_exit 1 "$PROGRAM" curve "$study" 100 0 0
expect_text out 'The blend fails.'

expect_exit 2 "$PROGRAM" curve missing 100
expect_text err 'no such file or folder'

expect_exit 0 "$PROGRAM" --help
expect_text out usage

if [ -w /dev/full ]; then
  expect_exit 3 sh -c '"$0" sweep "$1" > /dev/full' "$PROGRAM" "$study"
  expect_text err 'the output is incomplete'
fi
