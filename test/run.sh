#!/bin/sh
# Tests a plain run of the built program, $PROGRAM, its help, and that a link to an input counts as
# that file. It runs in an empty folder.
set -eu

# Runs a command, saves what it prints in the files out and err, and checks its exit code.
expect_exit() {
  expected_code=$1
  shift
  code=0
  "$@" > out 2> err || code=$?
  if [ "$code" != "$expected_code" ]; then
    echo "$*: expected exit code $expected_code, but got $code: $(cat err)"
    exit 1
  fi
}

expect_text() {
  grep -qF -- "$2" "$1" || { echo "expected '$2' in $1, but got: $(cat "$1")"; exit 1; }
}

printf 'P3 1 1 255 1 2 3' > in
expect_exit 0 "$PROGRAM" in -o new
expect_text new '1 2 3'

expect_exit 0 "$PROGRAM" in -o /dev/stdout
cmp new out
expect_text err 'largest shift'

ln -s in link
ln in hard-link
for other_name in link hard-link; do
  expect_exit 2 "$PROGRAM" in -o "$other_name"
  expect_text err 'names the input photo'
  expect_exit 2 "$PROGRAM" "$other_name" -o in
  expect_text err 'names the input photo'
done

cp in other
ln -s other other-link
ln other other-hard-link
for other_name in other-link other-hard-link; do
  expect_exit 2 "$PROGRAM" in -o "$other_name" --mask other
  expect_text err 'names the mask'
  expect_exit 2 "$PROGRAM" in -o other --mask "$other_name"
  expect_text err 'names the mask'
  expect_exit 2 "$PROGRAM" in -o "$other_name" --match other
  expect_text err 'names the scan'
  expect_exit 2 "$PROGRAM" in -o other --match "$other_name"
  expect_text err 'names the scan'
done
cmp in other

expect_exit 2 "$PROGRAM" missing -o new
expect_text err 'no such file or folder'

expect_exit 0 "$PROGRAM" --help
expect_text out usage
expect_text out '--max-value N'
